# Notes

## Open questions about the spec
- **What advances the clock?** Scanners don't report in step, so an event's time doesn't move it. The feed does, with a command of its own, and events are held and put in order until then. An event from before the clock is refused, so a feed that runs the clock too early can make a step look missing.
- **What does "only once" count?** Each event that fits the first step leads to one match at most. A parcel that's loaded at two different times and never unloaded is reported once for each loading.
- **Which partial matches go at the limit?** The new ones. The old ones are nearest their deadlines, so they're the likeliest to be lost parcels. The limit applies to each subscription.
- **Must anything survive a disconnection or a restart?** The spec doesn't ask for it, so nothing does.
- **Who may publish, or move the clock?** The spec has no sign-in, so anyone who can connect.

## Rules that must always hold
1. A match never mixes events from different parcels.
2. I'm told that a step is missing only after its deadline has passed.
3. I'm never told of the same match twice.
4. The events sent with a match prove it: they fit my steps, in order and in time, their fields agree, and nothing that I forbade came between them.
5. I never have more partial matches than my limit, and I'm told exactly how many were abandoned.
6. I never miss a match without being told, however slowly I or anyone else reads.
