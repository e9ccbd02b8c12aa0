# Notes

## Open questions
- **Is it right that a very slow reader is reset?** The server only learns of reading when the client's system makes room, which on loopback is after each 110 to 130 KB. Until then, a slow reader looks just like a hung one. So resetting a hung one after a minute also resets one that reads less than about 2,000 bytes a second. The minute was put first.
- **Should output that fits in the systems' buffers count as waiting?** It doesn't, so a hung subscriber with less than about 400 KB unread stays connected until more is due.

## Rules that must always hold
1. The events sent with a match prove it: they're all of one parcel, they fit my steps in order and in time, their fields agree, and nothing that I forbade came between them.
2. I'm told that a step is missing only after its deadline has passed.
3. Every match is reported, and only once, unless I'm told that it was abandoned or my subscription ends first. There are no silent gaps: if I read too slowly, my connection or my kept subscription ends.
4. I never have more partial matches than my limit, nor more than 100 for one parcel in a subscription, and I'm told exactly how many were abandoned.
5. The clock never goes back, and each accepted event is matched once, in order of time.
6. Once the clock has left 0, no command moves it, or adds an event, more than 30 days ahead.
7. No subscribers or kept subscriptions, alone or together, attached or not, can hold up the clock or anyone else, or keep the scanners refused while the clock goes on moving. One `CLOCK` ends one connection at most, so if a hundred keep the same events, the scanners are refused for about a hundred moves first.
8. However often I disconnect and resume, a kept subscription gives me just the notices that an unbroken ordinary one would, in the same order, unless it tells me that it ended.
9. A notice has one number, and a number one text. It's sent again only when a `RESUME` asks for it, and no `RESUME` brings back an acknowledged one.
10. A new limit applies from exactly the time in the reply, for a kept subscription as for an ordinary one, and never costs me a partial match or a stored notice that I already have.
11. Asking for something else while I read and acknowledge a backlog never costs me my subscription or my connection, with two exceptions. A second `RESUME` of the same name waits for the stored notices, and the `ACK`s behind it wait too. So do `ACK`s that are behind more than 128 other commands. Near 500,000 stored notices, either can end the subscription as `unacked`.
12. When I unsubscribe, each partial match is either reported or counted, exactly once.
13. If I read nothing for a minute while output is waiting, my connection is reset then, whatever subscriptions I have and whatever I send.
14. A shorter pause, or reading slowly but steadily, doesn't get me reset, so long as my system reports some reading in each minute.

## Other rules
### Events and patterns
- A time is at most the last second of the year 9999, so one in milliseconds is refused.
- Two events are the same if their time, parcel, kind and fields are, in any order of fields. A retry that comes after the clock has passed its time gets `ERR late`, even if the first copy was accepted.
- An event's fields come back sorted by name. A field can't be empty or be given twice.
- A pattern is refused if a variable appears only once, since that's usually a misspelling. A value in a pattern can't begin with `$`.
- An event acts on existing partial matches before it starts a new one, so it can use the room that it frees, under either limit.

### Connections
- Replies come after all earlier notices, kept ones too, except that an `ACK` of what this connection has been sent is answered between stored notices.
- Notices of different subscriptions may be interleaved in any order, but a match's lines stay together.
- A blank line, an unknown verb, invalid UTF-8, a control character (even a tab) or a mark that sets the direction of text closes the connection.
- A connection with no subscriptions is closed after a minute of silence, so that may directly follow a `DETACHED`. Any connection is closed if it stops for a minute partway through a line.
- A connection that closes its sending side is closed, once it has been sent the stored notices of its kept subscriptions.
- A connection that has stopped reading, or goes over its memory limit, is reset with no `BYE`. A reset may cut its last notice short.
- The minute for reading begins once the systems' buffers are full, and the reset comes four or five seconds after it ends, since reading is reported late.

### Kept subscriptions
- A notice counts as sent once the server begins to write it, even if it never arrives.
- The k of `ACK` and `RESUME` is only digits, however many. One with a sign gets `ERR syntax`.
- An `ACK` that took effect ahead of its turn gets its `OK` even if another connection has resumed the subscription since. If its own connection ends first, it has still taken effect.
- An `ACK` that's behind an `UNSUBSCRIBE` of its name frees its notices meanwhile, though it then gets `ERR unknown-name`.
- An `ACK` of notices that are being sent again frees them as they go out, and is answered after them.
- Waiting `ACK`s that free nothing, such as repeats, can't fill the memory. A connection isn't read while it has more `ACK`s waiting than two for each notice that's outstanding, and one for each 64 KB of the memory limit.
- A kept subscription that has ended still counts as attached, so its connection isn't closed for silence. Its `UNSUBSCRIBE` gets `OK 0`.
- A kept subscription's `UNSUBSCRIBE` counts at the end of a move of the clock, so it waits for that. If the connection ends first, or another resumes the subscription, that carries on and has lost nothing.
- A kept subscription's `LIMIT` waits until its matching has finished the moves of the clock that it's busy with. Notices from after the time in the reply may come before it too.
- If another connection resumes the subscription before its limit has changed, the waiting `LIMIT` gets `ERR unknown-name`. If that's after, it gets its `OK`, which may follow the `DETACHED`.
- A `LIMIT` whose connection ends before the reply may or may not have been carried out, and is safe to send again.

### Memory
- While memory is short, a retry still gets its id, and a late event `ERR late`.
- An event's memory is freed by the first `CLOCK` after every subscriber has read it, unless a partial match has it. So while there are subscribers it takes two to make room: one that releases the events, and one that frees them.
- Any accepted `CLOCK` can end a connection for memory, even one that repeats the clock's time, and even the connection that sent it. It doesn't wait for subscribers, so one can be ended while it's busy with the move before, or for partial matches that this move would have expired.
- A connection that keeps nothing is never sent `BYE memory`. Of two that keep the same, either may be. Events that arrive while a `CLOCK` is at work count as held when it came.
- A stored notice counts all of its events toward which kept subscription keeps the most, even those that another notice has. `ENDED` counts nothing.
- Notices that are dropped for memory don't count as acknowledged, so `ACK` and `RESUME` take the same numbers as before.
