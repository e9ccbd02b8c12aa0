# Shipment sequence subscriptions
A broker where subscribers ask for sequences of shipment events, including an expected step that never happens in time. Scanners publish over TCP, the broker tracks partial matches for each parcel on a clock that the feed advances, and each match comes with the events that prove it.

    stet build
    tmp/main --listen 127.0.0.1:7000

It keeps everything in memory and has no sign-in, so listen only where the clients are trusted.

## An example
This asks for parcels that were loaded and never unloaded, and for those that came back to a depot. One connection plays both subscriber and scanner here, in bash:

    exec 3<>/dev/tcp/127.0.0.1/7000
    cat >&3 <<'END'
    SUBSCRIBE lost loaded truck=$t THEN NO unloaded truck=$t WITHIN 2h UNLESS canceled
    SUBSCRIBE loop arrived depot=$d THEN arrived depot=$d WITHIN 7d
    EVENT 100 P1 loaded truck=7
    EVENT 900 P2 arrived depot=oslo
    EVENT 200 P2 arrived depot=oslo
    CLOCK 8000
    END
    head -12 <&3

After an `OK` for each of the six commands, it prints:

    MATCH loop P2 2
    SEEN 3 200 P2 arrived depot=oslo
    SEEN 2 900 P2 arrived depot=oslo
    MATCH lost P1 2
    SEEN 1 100 P1 loaded truck=7
    MISSING unloaded 7300

## Commands
A command is a line of words, in UTF-8, and gets one line in reply. Times are whole seconds, such as Unix times. Kinds, fields, variables and subscriptions are named with `a-z 0-9 _ - .`, and a parcel or a value is any word.

| Command | Reply | What it does |
|-|-|-|
| `EVENT time parcel kind [field=value …]` | `OK id` | Publishes an event. Sending the same one again gives the same id, so a retry is safe. |
| `CLOCK time` | `OK time` | Says that all the events before this time have been published. |
| `SUBSCRIBE name [LIMIT n] pattern` | `OK clock` | Matches the events from that time on, until the connection ends. |
| `UNSUBSCRIBE name` | `OK n` | Ends a subscription, and the n partial matches that it had. |
| `SYNC` | `OK clock` | Replies after all of this connection's notices from before that time. |

**Only `CLOCK` moves the clock,** which starts at 0. Events are held until it has passed them, and are then matched in order of time, with ties in order of arrival. So scanners needn't be in step. Have one client send `CLOCK` regularly, trailing real time by as long as a scanner may lag.

**Set the clock before the scanners start.** A time that's more than 30 days after the clock is refused as a mistake, but while the clock is still 0, none is. To cross a longer gap, move the clock several times.

A refused command changes nothing. Its reply is `ERR` and one of these:
- `late clock`: the time is before the clock.
- `ahead clock`: the time is more than 30 days after the clock. This comes before `full`, and a repeat of a held event still gets its id.
- `full`: no more events can be held until the clock moves.
- `syntax reason`, `name-taken`, `unknown-name` or `too-many` (subscriptions).

## Patterns

    pattern   = filter { THEN step } [ THEN NO step ]
    step      = filter WITHIN duration { UNLESS filter }
    filter    = kind { field=value | field!=value | field=$variable | field!=$variable }
    duration  = a whole number and s, m, h or d

- Each event that fits the first filter starts a partial match. That takes the first event of the same parcel that fits its next step, and never reconsiders. Other events may come between.
- `WITHIN` counts from the previous step's event. An event exactly at the deadline is in time.
- `NO` makes the last step one that has to be missing. It matches once the clock is past the deadline.
- `UNLESS` forbids an event while that step is awaited. One that fits ends the partial match, even if it fits the step too.
- A variable is set by its first `field=$variable`, and compared wherever it comes after that. `NO` and `UNLESS` can only use variables from earlier steps.
- An event that lacks a field meets no condition on it, not even `!=`.

## Notices
These arrive between replies. Each subscription's notices are in order of time.

| Notice | Meaning |
|-|-|
| `MATCH name parcel n` | A match. The next n lines are its proof: a `SEEN id event` for each step that happened, and then `MISSING kind deadline` if the pattern ends with `NO`. |
| `ABANDONED name total id event` | The subscription was at its `LIMIT`, or had 100 partial matches for this parcel, so the partial match that this event started was abandoned. `total` is how many have been since it began. |
| `BYE reason` | The connection is closing: `behind`, `memory`, `idle`, `too-long`, `not-a-command`, `full` or `shutdown`. |

## Limits
| What | At most |
|-|-|
| A subscription's partial matches | Its `LIMIT`, which is 100,000 unless it asks for fewer |
| A subscription's partial matches for one parcel | 100 |
| How far a time is after the clock, once that has left 0 | 30 days (2,592,000 seconds) |
| Events that are held for the clock | 250,000 |
| Events that a subscriber still has to get through when the clock moves | 250,000. Beyond that it's sent `BYE behind`, and the feed never waits for it |
| A line, an event, a pattern | 1,024 bytes, 32 fields, 16 steps |
| A connection | 32 subscriptions, and 2 GiB of memory, not counting the events in its partial matches |

On one core it took about 130,000 events a second with one subscription. Holding 250,000 of the longest events took 0.8 GB.

## When memory is short
Memory is short once the events come to 70% of the process's limit (`STET_MEMORY`, or else the machine's), or everything in it to about 80%. New events then get `ERR full`.

**The subscriber gives way.** If memory is still short once a `CLOCK` has freed what it can, the connection that keeps the most is ended with `BYE memory`, and what it kept is freed. Scanners may be refused for a few moves of the clock meanwhile.
- A connection keeps its partial matches, the events in them, and the events that it hasn't read from earlier moves of the clock. Sizes are estimates, and an event counts once however many partial matches have it.
- Nobody is ended if the events that were held when the `CLOCK` came take more than that connection keeps. Then the scanners filled the memory.
- Freeing a little at each move isn't enough. From the third `CLOCK` in a row that comes while memory is short, it's still short unless there's room for twice the events that were held.
- A connection that isn't reading can't be sent its `BYE`. If it's still there at the next `CLOCK` that leaves memory short, it's reset, and that `CLOCK` ends nobody else. So if several connections keep the same events, making room takes a move or two for each.

A connection whose own partial matches use up the process's memory may instead be reset at once, with no `BYE`.

## What's proved
**The feed,** for any commands in any order:
- The clock never goes back.
- Once the clock has left 0, nothing moves it, or adds an event, more than 30 days ahead. Nothing nearer is refused as ahead, and a refusal changes nothing.
- An event is refused as late exactly when it's from before the clock, and as full only when it's new and there's no room. A repeat is never accepted as a new event, and gets the first copy's id unless it's late.
- No accepted event is lost. It's held until the clock has passed it, and released once, in order of time and then of arrival. Subscribers see a move of the clock only when all the events from before it have been released.
- A subscriber reads the released events with no gaps or repeats, or else is cut off.
- When it's asked to choose a connection to give way, it only chooses one that keeps something, and no less than any other or than the held events. If there's such a connection, one is chosen, unless an earlier one is still leaving. This goes by the sizes that connections report for their partial matches.

**A connection,** each time it catches up with the feed:
- Every one of its subscriptions is given all the events that it reads, in order, and no others.
- No subscription is told a time that's beyond the feed's clock.
- If the clock has moved, it reads all the events from before the new time, and leaves no partial match overdue.
- After each event that it gives a subscription, and each partial match that expires, it checks whether other connections are due a turn.

**A subscription,** for every pattern and all the events that it's given:
- An event fits a filter exactly when it's of that kind and its fields meet every condition.
- A match's events all belong to one parcel. They fit the steps, in order and within the time limits. Each is the first that fitted its step, and nothing forbidden came between them.
- A step is reported missing only after its deadline, and only if the earlier steps happened and neither it nor a forbidden event came in time.
- No match is overlooked. An event that fits the first step starts a partial match, unless that's abandoned. Each later event advances all those that await it, and ends only those that it completes or rules out. One that's complete is reported.
- A lost parcel is reported. A partial match that lacks only its missing step can't expire without a notice, and none expires before its deadline.
- An event starts one match at most, and none is reported twice.
- It never has more partial matches than its limit, nor more than 100 for one parcel. A new one is abandoned only when one of those leaves no room, which overdue ones never take up, and each that is gets one notice with the exact total.

The proofs don't cover the way from a command's line to the feed or a subscription, or from a subscription's notice to the socket. They don't limit time or memory, or rule out a panic, which would end that one connection. They assume the claims of Stet's libraries.

## What's checked as it runs
The feed and a connection are proved separately, since other connections act between one's calls to the feed. Two checks join them, and a failure of either would end the connection:
- An event never reaches a subscription twice, out of order, or after it was told that the event's time had passed.
- A connection never reads up to a time that the feed hasn't finished releasing.

## What's only tested
- That a command or a pattern is read as it was meant, including its variables, and that each reply and notice is written correctly, sent once and sent in order.
- That an event with its fields in another order counts as a repeat.
- That `SUBSCRIBE` starts a subscription with the pattern and the limit that were asked for, and that `UNSUBSCRIBE` ends the right one.
- That `CLOCK` finishes releasing its events and wakes the subscribers, and that a subscription begins at the time in its reply.
- That no subscriber can keep the scanners refused: noticing that memory is short, the sizes of events and partial matches, and that the chosen connection ends and its memory is freed.
- That only a subscriber who is too far behind is sent `BYE behind`, and that others get their turns while one is busy or has stopped reading.
- The limits on sizes and memory, timeouts and shutdown.

The tests compare the whole server with a plain model, on random patterns with up to two variables. There, several connections each have several subscriptions, which begin and end while events are held. Other tests race scanners and subscribers against the clock. Scripts run the built program with the most events and partial matches that it allows, until it's short of memory, and with a connection that goes over its cap, which takes 2.3 GB. Others expire millions of partial matches at once, time those that share a parcel id, and fill a small server with random subscribers who never read.

## The code
- **main** starts the listener, **talk** runs each connection, and **protocol** reads commands and writes notices.
- **feed** is the only shared state: the clock, the **held** events with the order of their **turns**, and a log of those that the clock has passed.
- **subscriber** reads that log in the connection's own task. Each subscription has a **timeline**, which keeps events in order for its **matcher**. That has its **partials**, each of which is a trail, in **trails**. A **tally** measures what a connection's partial matches keep, and **peak** says when to give back their room.
- **events**, **patterns**, **pattern_parser** and **syntax** have the data and how it's written.
