# Notes

## Open questions about the spec
- Should a second `RESUME` of the same name skip the notices that are still to be sent? Today it waits for them, and the `ACK`s behind it wait too, as the ticket allows. So near 500,000 stored notices it can still end the subscription as `unacked`. That, and having over 128 other commands waiting, are the exceptions to rule 17.
- Should one `CLOCK` be able to end several connections for memory? It ends one, so if a hundred keep the same events, the scanners are refused for about a hundred moves before rule 16 is met.

## Rules that must always hold
1. A match never mixes events from different parcels.
2. I'm told that a step is missing only after its deadline has passed.
3. I'm never told of the same match twice.
4. The events sent with a match prove it: they fit my steps, in order and in time, their fields agree, and nothing that I forbade came between them.
5. I never have more partial matches than my limit, nor more than 100 for one parcel in a subscription, and I'm told exactly how many were abandoned.
6. My matches have no silent gaps. If I read too slowly my connection ends, or my kept subscription does, and nobody else is held up.
7. Every match is reported, unless I'm told that it was abandoned or my subscription ends first.
8. The clock never goes back, and each accepted event is matched once, in order of time.
9. Once the clock has left 0, no command moves it, or adds an event, more than 30 days ahead.
10. No subscriber can keep the scanners refused while the clock goes on moving.
11. However often I disconnect and resume, a kept subscription gives me just the notices that an unbroken ordinary one would, in the same order, unless it tells me that it ended.
12. A notice has one number, and a number one text. It's sent again only when a `RESUME` asks for it, and no `RESUME` brings back an acknowledged one.
13. No kept subscription, attached or not, can keep the scanners refused while the clock goes on moving.
14. Changing a limit never costs me a partial match or a stored notice that I already have.
15. A new limit applies from exactly the time in the reply, for a kept subscription as for an ordinary one.
16. No subscribers, alone or together, can hold up the clock or keep the scanners refused.
17. Asking for something else while I read and acknowledge a backlog never costs me my subscription or my connection.
18. When I unsubscribe, each partial match is either reported or counted, exactly once.

## Other rules
- There's no sign-in, so anyone who can connect may publish, subscribe, move the clock, or resume and remove anyone's kept subscription.
- Nothing survives a restart, and only a kept subscription survives a disconnection.
- Only `CLOCK` moves the clock. An event from before it is refused, so a feed that runs the clock too early can make a step look missing.
- Events in the same second go by arrival. So if a loading arrives after an unloading with the same time, the parcel is reported lost.
- A step takes the first event that fits. So `a THEN b WITHIN 10s THEN c WITHIN 10s` doesn't match a at 0, b at 1, b at 9 and c at 15. Nor does `loaded THEN arrived depot=$d … THEN arrived depot=$d …` match a parcel that arrives at oslo, bergen and bergen.
- Each event that fits the first step leads to one match at most. A parcel that's loaded at two different times and never unloaded is reported once for each loading.
- At a limit, the new partial matches are the ones abandoned.
- A connection whose own partial matches use up the process's memory may be reset with no `BYE` and no count, even below its own limits.
- Two events are the same if their time, parcel, kind and fields are, in any order of fields. A retry that comes after the clock has passed its time gets `ERR late`, even if the first copy was accepted.
- A time is at most the last second of the year 9999, so one in milliseconds is refused.
- A new event also gets `ERR full` when the process is short of memory, but a retry still gets its id, and a late one `ERR late`. An event's memory is freed by the first `CLOCK` after every subscriber has read it, unless a partial match has it. So while there are subscribers it takes two to make room: one that releases the events, and one that frees them.
- Any accepted `CLOCK` can end a connection for memory, even one that repeats the clock's time, and even the connection that sent it. It doesn't wait for subscribers, so one can be ended while it's busy with the move before, or for partial matches that this move would have expired.
- A connection that keeps nothing is never sent `BYE memory`. Of two that keep the same, either may be. Events that arrive while a `CLOCK` is at work count as held when it came.
- An event's fields come back sorted by name. A field can't be empty or be given twice.
- A pattern is refused if a variable appears only once, since that's usually a misspelling. A value in a pattern can't begin with `$`.
- An event acts on existing partial matches before it starts a new one, so it can use the room that it frees, under either limit.
- Notices of different subscriptions may be interleaved in any order, but a match's lines stay together.
- A blank line, an unknown verb, invalid UTF-8, a control character (even a tab) or a mark that sets the direction of text closes the connection.
- A connection with no subscriptions is closed after a minute of silence, so that may directly follow a `DETACHED`. Any connection is closed if it stops for a minute partway through a line, or closes its sending side.
- A connection that reads nothing for a minute while output is waiting, or goes over its memory limit, is reset with no `BYE`. A reset may cut its last notice short.
- A notice counts as sent once the server begins to write it, even if it never arrives.
- A kept subscription that has ended still counts as attached, so its connection isn't closed for silence. Its `UNSUBSCRIBE` gets `OK 0`.
- Notices that are dropped for memory don't count as acknowledged, so `ACK` and `RESUME` take the same numbers as before.
- The k of `ACK` and `RESUME` is only digits, however many. One with a sign gets `ERR syntax`.
- A stored notice counts all of its events toward which kept subscription keeps the most, even those that another notice has. `ENDED` counts nothing.
- Replies come after all earlier notices, kept ones too, except that an `ACK` of what this connection has been sent is answered between stored notices.
- An `ACK` that took effect ahead of its turn gets its `OK` even if another connection has resumed the subscription since. If its own connection ends first, it has still taken effect.
- An `ACK` that's behind an `UNSUBSCRIBE` of its name frees its notices meanwhile, though it then gets `ERR unknown-name`.
- An `ACK` of notices that are being sent again frees them as they go out, and is answered after them.
- Waiting `ACK`s that free nothing, such as repeats, can't fill the memory. A connection isn't read while it has more `ACK`s waiting than two for each notice that's outstanding, and one for each 64 KB of the memory limit.
- A kept subscription's `UNSUBSCRIBE` counts at the end of a move of the clock, so it waits for that. If the connection ends first, or another resumes the subscription, that carries on and has lost nothing.
- A kept subscription's `LIMIT` waits until its matching has finished the moves of the clock that it's busy with. Notices from after the time in the reply may come before it too.
- If another connection resumes the subscription before its limit has changed, the waiting `LIMIT` gets `ERR unknown-name`. If that's after, it gets its `OK`, which may follow the `DETACHED`.
- A `LIMIT` whose connection ends before the reply may or may not have been carried out, and is safe to send again.
