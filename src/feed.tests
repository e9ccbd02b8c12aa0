fn scan_at(time: Int) -> Scan { events.parse_scan(["{time}", "P1", "loaded"]) }

test "a full feed refuses a new scan, and still recognizes a repeat" {
  var feed = Feed { max_held: 2 }
  expect feed.publish(scan_at(1)) == 1
  expect feed.publish(scan_at(2)) == 2
  expect feed.publish(scan_at(3)) fails Full {}
  expect feed.publish(scan_at(1)) == 1
}
