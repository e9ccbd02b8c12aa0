import ./pattern_parser

fn fits(filter: Str, event: Str) -> Bool {
  pattern = pattern_parser.parse(filter.words().list())
  pattern.first.fits(events.parse_scan("1 P1 {event}".words().list()), [])
}

expect fits("loaded", "loaded depot=oslo")
expect not fits("loaded", "unloaded")
expect fits("loaded depot=oslo truck!=7", "loaded depot=oslo truck=8")
expect not fits("loaded depot=oslo truck!=7", "loaded depot=oslo truck=7")
expect not fits("loaded depot=oslo", "loaded depot=Oslo")
expect not fits(each("loaded depot=oslo", "loaded depot!=oslo"), "loaded")
expect fits("moved from=$d to=$d", "moved from=oslo to=oslo")
expect not fits("moved from=$d to=$d", each("moved from=oslo to=bergen", "moved to=oslo", "moved"))
