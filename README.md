# Shipment sequence subscriptions
This is a broker that tells a logistics team about parcels that were loaded and never unloaded, or that came back to the same depot. Scanners send it events over TCP, and subscribers describe the sequences that they want to hear of, which can end with a step that doesn't happen in time. Each match comes with the events that prove it.

## Running it
Build the broker, and start it:

    stet build
    tmp/main --listen 127.0.0.1:7000

It keeps everything in memory, so nothing survives a restart. It has no sign-in, so listen only where the clients are trusted: anyone who can connect may publish, subscribe, move the clock, or resume and remove anyone's kept subscription.

Then run this in bash, in another terminal. It subscribes to lost parcels and to those that come back, and publishes three events, each with its time in seconds. Nothing is matched until `CLOCK` says that those times have passed.

    exec 3<>/dev/tcp/127.0.0.1/7000
    cat >&3 <<'END'
    SUBSCRIBE lost loaded truck=$t THEN NO unloaded truck=$t WITHIN 2h UNLESS canceled
    SUBSCRIBE loop arrived depot=$d THEN arrived depot=$d WITHIN 7d
    EVENT 100 P1 loaded truck=7
    EVENT 900 P2 arrived depot=oslo
    EVENT 200 P2 arrived depot=oslo
    CLOCK 8000
    END
    head -12 <&3

After an `OK` for each of the six commands, it prints:

    MATCH loop P2 2
    SEEN 3 200 P2 arrived depot=oslo
    SEEN 2 900 P2 arrived depot=oslo
    MATCH lost P1 2
    SEEN 1 100 P1 loaded truck=7
    MISSING unloaded 7300

P2 arrived at oslo twice, and P1 wasn't unloaded by its deadline of 7300. These subscriptions end with their connection, but one that's made with `KEEP` in place of `SUBSCRIBE` stores its notices until you come back.

## Before you copy `loop`
That pattern is too simple for a real feed, in two ways. In a simulated week with 3% of scans doubled, it named 2,727 parcels falsely, and missed 1,908 of 4,817 returns at its limit.

- **A double scan looks like a return.** Two scans of one arrival, seconds apart, are a match. Ask for a step between them, as in `arrived depot=$d THEN loaded WITHIN 1d THEN arrived depot=$d WITHIN 7d`.
- **A delivered parcel takes up room until its deadline.** Each arrival starts a partial match that waits for seven days. A subscription can have 100,000 at most, and at its limit new ones are abandoned. Add `UNLESS delivered` after each `WITHIN`, so that a delivery frees the room.

## How far to trust it
The matching is proved for every pattern. A match never mixes parcels, a step is reported missing only after its deadline, no match is reported twice, and abandoned partial matches are counted exactly. It's also proved that the feed loses no event that it accepted, and releases each once, in order of time.

Reading commands, writing replies and notices, resuming after a disconnection, recovering from a shortage of memory and staying prompt under load are only tested. [What's proved](#whats-proved) and the two sections after it have the full lists.

That's all that you need to begin. The rest of this page is for reference.

## Commands
A command is a line of words, in UTF-8, and gets one line in reply. Times are whole seconds, such as Unix times. Kinds, fields, variables and subscriptions are named with `a-z 0-9 _ - .`, and a parcel or a value is any word.

| Command | Reply | What it does |
|-|-|-|
| `EVENT time parcel kind [field=value …]` | `OK id` | Publishes an event. Sending the same one again gives the same id, so a retry is safe. |
| `CLOCK time` | `OK time` | Says that all the events before this time have been published. |
| `SUBSCRIBE name [LIMIT n] pattern` | `OK clock` | Matches the events from that time on, until the connection ends. |
| `KEEP name [LIMIT n] pattern` | `OK clock` | The same, but it outlives the connection. See Kept subscriptions, below. |
| `ACK name k` | `OK k` | Acknowledges and frees the notices up to k, of a kept subscription that's attached here. |
| `RESUME name k` | `OK k` | Attaches a kept subscription here, acknowledges up to k, and sends the notices after that. |
| `KEPT` | `OK [name …]` | Lists the server's kept subscriptions, sorted. |
| `LIMIT name n` | `OK clock` | Sets the limit of one of this connection's subscriptions, from that time on. See Changing a limit, below. |
| `UNSUBSCRIBE name` | `OK n` | Ends one of this connection's subscriptions, and the n partial matches that it had. A kept one's notices go too. |
| `SYNC` | `OK clock` | Replies after all of this connection's notices from before that time. |

**Only `CLOCK` moves the clock,** which starts at 0. Events are held until it has passed them, and are then matched in order of time, with ties in order of arrival. So scanners needn't be in step, but if a loading arrives after an unloading with the same time, the parcel is reported lost. Have one client send `CLOCK` regularly, trailing real time by as long as a scanner may lag. An event from before the clock is refused, so running it too early can make a step look missing.

**Set the clock before the scanners start.** A time that's more than 30 days after the clock is refused as a mistake, but while the clock is still 0, none is. To cross a longer gap, move the clock several times.
- Events with a wrong date in the future are held until the clock reaches it, which for a wrong year sent before the first `CLOCK` is for good, and enough of them get every scanner `ERR full`.
- A first `CLOCK` that's mistakenly far ahead makes every real event late, and only a restart undoes it.

A refused command changes nothing. Its reply is `ERR` and one of these:
- `late clock`: the time is before the clock.
- `ahead clock`: the time is more than 30 days after the clock. This comes before `full`, and a repeat of a held event still gets its id.
- `full`: no more events can be held until the clock moves.
- `syntax reason`, `unknown-name`, `name-taken` or `too-many` (subscriptions), which go in that order.
- `number a`, last of all: k has to be from a, the highest number acknowledged, to the highest ever sent. Each is 0 at first.
- `too-low count`, also last: the subscription has that many partial matches, which is more than the new limit.

## Patterns

    pattern   = filter { THEN step } [ THEN NO step ]
    step      = filter WITHIN duration { UNLESS filter }
    filter    = kind { field=value | field!=value | field=$variable | field!=$variable }
    duration  = a whole number and s, m, h or d

- Each event that fits the first filter starts a partial match, and leads to one match at most. So a parcel that's loaded at two different times and never unloaded is reported twice.
- A partial match takes the first event of the same parcel that fits its next step, and never reconsiders. Other events may come between. So `a THEN b WITHIN 10s THEN c WITHIN 10s` doesn't match a at 0, b at 1, b at 9 and c at 15. Nor does `loaded THEN arrived depot=$d … THEN arrived depot=$d …` match a parcel that arrives at oslo, bergen and bergen.
- `WITHIN` counts from the previous step's event. An event exactly at the deadline is in time.
- `NO` makes the last step one that has to be missing. It matches once the clock is past the deadline.
- `UNLESS` forbids an event while that step is awaited. One that fits ends the partial match, even if it fits the step too.
- A variable is set by its first `field=$variable`, and compared wherever it comes after that. `NO` and `UNLESS` can only use variables from earlier steps.
- An event that lacks a field meets no condition on it, not even `!=`.
- A value in a pattern can't begin with `=`, so `depot==oslo` gets `ERR syntax`. It may have one later, and an event's value may have one anywhere.

## Notices
These arrive between replies. Each subscription's notices are in order of time.

| Notice | Meaning |
|-|-|
| `MATCH name parcel n` | A match. The next n lines are its proof: a `SEEN id event` for each step that happened, and then `MISSING kind deadline` if the pattern ends with `NO`. |
| `ABANDONED name total id event` | The subscription was at its `LIMIT`, or had 100 partial matches for this parcel, so the partial match that this event started was abandoned. `total` is how many have been since it began. |
| `NOTICE name number` | Comes directly before each `MATCH`, `ABANDONED` or `ENDED` of a kept subscription, counting from 1. |
| `ENDED name reason` | A kept subscription has stopped matching: `unacked`, `behind` or `memory`. |
| `DETACHED name` | Another connection has resumed this kept subscription, so nothing more of it comes here. |
| `BYE reason` | The connection is closing: `behind`, `memory`, `idle`, `too-long`, `not-a-command`, `full` or `shutdown`. |

## Kept subscriptions
A kept subscription belongs to the server, and is only attached to a connection. However that stalls or ends, it goes on matching, and stores each notice until it's acknowledged. The latest `RESUME` wins, from any connection, without waiting for the old one. No two kept subscriptions share a name, nor do two subscriptions on one connection. None survives a restart.

Here a parcel goes missing while its subscriber is away. Run it in bash, on a fresh server:

    exec 3<>/dev/tcp/127.0.0.1/7000 4<>/dev/tcp/127.0.0.1/7000
    echo 'KEEP lost loaded THEN NO unloaded WITHIN 2h' >&3
    head -1 <&3
    exec 3>&-
    printf 'EVENT 10000 P3 loaded\nCLOCK 18000\n' >&4
    head -2 <&4
    exec 3<>/dev/tcp/127.0.0.1/7000
    echo 'RESUME lost 0' >&3
    head -5 <&3
    echo 'ACK lost 1' >&3
    head -1 <&3

It prints:

    OK 0
    OK 1
    OK 18000
    OK 0
    NOTICE lost 1
    MATCH lost P3 2
    SEEN 1 10000 P3 loaded
    MISSING unloaded 17200
    OK 1

A name is all that identifies a kept subscription, so if someone has removed yours and reused its name, your `RESUME` takes over theirs and acknowledges its notices, with no warning.

After a break, resume with the number of the last notice that you got whole. Acknowledge as you read, since an `ACK` is answered between the stored notices.

**Other commands don't hold up your `ACK`s.** Their replies wait for the stored notices, but an `ACK` behind them frees its notices at once, and you may send one for every notice. Replies keep their order, and each is what it would be if the commands were carried out in turn. An `ACK` only waits to take effect if it's behind a waiting `RESUME` of its own name, or behind more than 128 waiting commands that aren't `ACK`s.

A kept subscription drops its partial matches, and gets the notice `ENDED`, for these reasons:
- `unacked`: another notice is due while 500,000 are unacknowledged. `ENDED` takes its place.
- `behind`: its own matching is as far behind as gets a connection `BYE behind`.
- `memory`: it has to give way. Only this drops its stored notices too, even if it had already ended. `ENDED` takes the next number, so the jump shows how many went.

Its connection stays open. It can still be resumed and acknowledged, and has its name and its place until `UNSUBSCRIBE`.

## Changing a limit
`LIMIT name n` takes an n from 1 to 100,000, for an ordinary subscription or a kept one that's attached here. The events from the time in the reply on are matched under the new limit, even those that were already held, and earlier ones under the old limit.

The subscription carries on with its partial matches, its total of abandoned ones and any stored notices. A kept one has the new limit wherever it's resumed. One that has ended gets `OK clock`, and stays ended.

**A limit can't go below the partial matches that you have,** since none is dropped, and you never have more than your limit. That gets `ERR too-low count`, and the old limit stays. Ask for `count` or more, and lower it again when fewer are left. So a subscription that stays full can't be lowered.

## Limits
| What | At most |
|-|-|
| A subscription's partial matches | Its `LIMIT`, which is 100,000 unless it asks for fewer |
| A subscription's partial matches for one parcel | 100 |
| How far a time is after the clock, once that has left 0 | 30 days (2,592,000 seconds) |
| Events that are held for the clock | 250,000 |
| Events that a subscriber still has to get through when the clock moves | 250,000. Beyond that it's sent `BYE behind`, and the feed never waits for it |
| A line, an event, a pattern | 1,024 bytes, 32 fields, 16 steps |
| A connection | 32 subscriptions, with the kept ones that are attached. Its ordinary ones have 2 GiB of memory, not counting the events in their partial matches |
| Commands other than `ACK` that can await replies without holding up an `ACK` | 128. Any more are read as those are answered |
| How long a client may read nothing while output is waiting | A minute. It's reset a few seconds later, whatever it sends. Its system reports reading in steps of 100 KB or more, so read at least a few KB a second |
| Kept subscriptions | 100, each with 500,000 unacknowledged notices |

On one core it took about 130,000 events a second with one subscription. Holding 250,000 of the longest events took 0.8 GB, and storing 500,000 notices of them took 1.7 GB.

**Subscribers share one core,** and take turns at matching and at sending stored notices. However many are busy, the scanners and `CLOCK` get to run after about 20 ms of that. A subscriber whose matching is light gets longer turns, so that it keeps up beside those who can't.

## When memory is short
Memory is short once the events come to 70% of the process's limit (`STET_MEMORY`, or else the machine's), less 32 KB for each kept subscription, or everything in it to about 80%. New events then get `ERR full`.

**The subscriber gives way.** If memory is still short once a `CLOCK` has freed what it can, the connection that keeps the most is ended with `BYE memory`, and what it kept is freed. Scanners may be refused for a few moves of the clock meanwhile.
- A connection keeps its partial matches, the events in them, and the events that it hasn't read from earlier moves of the clock. Sizes are estimates, and an event counts once however many partial matches have it.
- Nobody is ended if the events that were held when the `CLOCK` came take more than all the connections and kept subscriptions keep together. Then the scanners filled the memory. In that total an event counts once however many keep it, and the size of those in partial matches and notices is estimated from a sample.
- Freeing a little at each move isn't enough. From the third `CLOCK` in a row that comes while memory is short, it's still short unless there's room for twice the events that were held.
- A connection that isn't reading can't be sent its `BYE`. If it's still there at the next `CLOCK` that leaves memory short, it's reset, and that `CLOCK` ends nobody else. So if several connections keep the same events, making room takes a move or two for each.

A connection whose own partial matches use up the process's memory may instead be reset at once, with no `BYE` and no count, even below its own limits.

**Each kept subscription counts as a connection of its own,** attached or not, and its stored notices count toward what it keeps. It gets `ENDED memory` wherever a connection would be ended or reset.
- It leaves at once, so if memory is still short, the same `CLOCK` goes on to whoever keeps the most then.
- One move of the clock can make more notices than fit. So while memory is short, they may add only a 64th of the limit, at 100 bytes each. Beyond that, the kept subscription with the most in partial matches and notices gives way without waiting for a `CLOCK`, whoever filled the memory.

## What's proved
**The feed,** for any commands in any order:
- The clock never goes back.
- Once the clock has left 0, nothing moves it, or adds an event, more than 30 days ahead. Nothing nearer is refused as ahead, and a refusal changes nothing.
- An event is refused as late exactly when it's from before the clock, and as full only when it's new and there's no room. A repeat is never accepted as a new event, and gets the first copy's id unless it's late.
- No accepted event is lost. It's held until the clock has passed it, and released once, in order of time and then of arrival. Subscribers see a move of the clock only when all the events from before it have been released.
- A subscriber reads the released events with no gaps or repeats, or else is cut off.
- When a `CLOCK` looks for a connection or kept subscription to give way, it can only choose the one that keeps the most, by the estimated sizes. That one has to keep something, and the estimate for all of them together has to be no less than the held events. If so, it's chosen, unless an earlier one is still leaving. Working out that estimate is only tested.

**A connection's ordinary subscriptions, or a kept one,** each time that they catch up with the feed:
- Each is given all the events that are read from the feed, in order, and no others.
- No subscription is told a time that's beyond the feed's clock.
- If the clock has moved, all the events from before the new time are read, and no partial match is left overdue.
- After each event, and each partial match that expires, there's a check on whether other connections are due a turn.

**A subscription,** for every pattern and all the events that it's given:
- An event fits a filter exactly when it's of that kind and its fields meet every condition.
- A match's events all belong to one parcel. They fit the steps, in order and within the time limits. Each is the first that fitted its step, and nothing forbidden came between them.
- A step is reported missing only after its deadline, and only if the earlier steps happened and neither it nor a forbidden event came in time.
- No match is overlooked. An event that fits the first step starts a partial match, unless that's abandoned. Each later event advances all those that await it, and ends only those that it completes or rules out. One that's complete is reported.
- A lost parcel is reported. A partial match that lacks only its missing step can't expire without a notice, and none expires before its deadline.
- An event starts one match at most, and none is reported twice.
- It never has more partial matches than its limit, nor more than 100 for one parcel. A new one is abandoned only when there's no room under those limits, and overdue ones take up none. Each abandoned one gets one notice, with the exact total.

**A change of limit,** once it has reached a subscription that's still matching:
- It's refused exactly when the subscription has more partial matches than the new limit, and then the old limit stays.
- It sets that subscription's limit, and no other's. No pattern, partial match or total of abandoned ones changes, and nothing else changes a limit.

**The store of one kept subscription's notices,** for whatever reaches it, in any order:
- Each new notice takes the next number, unless the subscription has ended. If too many are unacknowledged, it ends then, and its last notice says so. A number never comes to mean another notice.
- A notice is stored until it's acknowledged, and they're given out in order with none skipped. The exception is `ENDED memory`, which drops those before it.
- None is given out again except after a `RESUME`, and an acknowledged one never is.
- A number is accepted exactly when it's from the highest acknowledged to the highest ever given out, and a refused one changes nothing.
- Asking for a new limit, or answering that, touches no stored notice or number.

**The server** has at most 100 kept subscriptions, and no two share a name. `UNSUBSCRIBE` removes one with its notices, and no other.

The proofs don't cover the way from a command's line to the feed, a subscription or its store, or the way from a notice to the store or the socket. They don't limit time or memory, or rule out a panic. A panic would end one connection, or one kept subscription as if for memory, or the whole server if it came while shared state other than the feed, such as the stored notices, was being changed. They assume the claims of Stet's libraries.

## What's checked as it runs
The feed and a connection are proved separately, since other connections act between one's calls to the feed. Two checks join them, and a failure of either would end the connection or the kept subscription:
- An event never reaches a subscription twice, out of order, or after it was told that the event's time had passed.
- A connection never reads up to a time that the feed hasn't finished releasing.

## What's only tested
- That a command or a pattern is read as it was meant, including its variables, and that each reply and notice is written correctly, sent once and sent in order.
- That an event with its fields in another order counts as a repeat.
- That `SUBSCRIBE` starts a subscription with the pattern and the limit that were asked for, and that `UNSUBSCRIBE` ends the right one, and either reports or counts each of its partial matches, even while the clock moves.
- That a new limit applies from exactly the time in the reply, for ordinary and kept subscriptions, and what `LIMIT` gets if a kept one has ended or is resumed elsewhere.
- That `CLOCK` finishes releasing its events and wakes the subscribers, and that a subscription begins at the time in its reply.
- That only the connection that last kept or resumed a subscription gets its notices, or can acknowledge them, change its limit or unsubscribe.
- That `ACK` and `RESUME` acknowledge just the notices that they name, and that only `UNSUBSCRIBE` removes a kept subscription.
- That an `ACK` takes effect while other commands wait, changes none of their replies, and never hangs the connection.
- That a kept subscription gives just the notices that an unbroken ordinary one would, across disconnections. That includes `DETACHED`, `SYNC`, the order of refusals and each reason for `ENDED`.
- That no subscribers or kept subscriptions, alone or together, can keep the scanners refused: noticing that memory is short, the sizes of events, partial matches and notices, counting a shared event once, which kept subscription gives way without waiting for a `CLOCK`, and that the chosen one ends and its memory is freed.
- That only a subscriber who is too far behind is sent `BYE behind`, and that the scanners, the clock and a modest subscriber are served promptly while others are busy or have stopped reading.
- That a client that stops reading is reset after a minute, and one that pauses or reads slowly isn't.
- The limits on sizes and memory, timeouts and shutdown.

The tests in src/scenes run the whole server on a simulated network. They race scanners and subscribers against the clock, and compare the server with a plain model on random patterns with up to two variables. The scripts in test/ run the built program at its limits, short of memory, and beside crowds of up to 200 busy subscribers. One of them takes 2.3 GB. Another tries clients that stop reading on real sockets, with a shorter limit, and the script in slow/ waits out the real minute. To run everything:

    stet prove --thorough
    stet test --thorough --scripts
    stet build && PROGRAM=tmp/main PORT=7100 stet run slow/not_reading.stet

## The code
- **main** starts the listener, **talk** answers each connection's commands, and **protocol** reads commands and writes notices.
- A **client** owns all of one connection's state. Its **channel** has the **link** to the socket, an **inbox** of commands that await replies, and its **attachments** to kept subscriptions.
- **feed** is shared by all: the clock, the **held** events with the order of their **turns**, and a log of those that the clock has passed.
- **subscriber** reads that log in its owner's task, and passes notices to one of the **outlets**. Each subscription has a **timeline**, which keeps events in order for its **matcher**. That has its **partials**, each of which is a trail, in **trails**. A **tally** measures what a subscriber's partial matches keep, and **peak** says when to give back their room.
- The **registry** has the kept subscriptions. Each has a **keeper**, which is a task with a subscriber of its own, and an **outbox** of notices. A `LIMIT` waits for the keeper through **limit_changes**, and an `UNSUBSCRIBE` through **leaving**.
- **room** says when memory is short and who gives way, and the **census** estimates what everyone keeps together.
- The **rota** shares out the subscribers' turns.
- **events**, **patterns**, **pattern_parser** and **syntax** have the data and how it's written.
