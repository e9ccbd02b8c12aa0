# Reviews

## 2027-01-08, at d52a23a
Two bugs, both in kept subscriptions. I found no wrong match, and no wrong `ABANDONED` total.

`lost` below has the pattern `loaded THEN NO unloaded WITHIN 2h`. A is a subscriber, and another connection sends the events and moves the clock.

### What I tried
- 820,000 events against a model of my own, with random patterns, while six subscribers raced the feed with `LIMIT`, `ACK` and `RESUME`. Every notice agreed, under about 1,200 limits.
- Odd text and numbers, the longest lines, CRLF, a line cut short, silence, split lines, readers as slow as 5 KB a second, and a shutdown while busy.
- 100 kept subscriptions with 1,000 subscribers. Nothing took longer than its size explains.
- 96 subscriptions that hoard memory, in 64M to 1G, beside modest ones. The modest ones kept their partial matches and stored notices, and no scanner was reset. Two `CLOCK`s back to back in a full server cost no kept subscription its notices either.

### Bugs
**1. A `LIMIT` that's sent during a large backlog ends the kept subscription, and loses its partial matches.**
- Input: A sends `KEEP lost LIMIT 1000 …`, and closes. Publish 10,000 loadings of new parcels at each time from 0 to 48, with a `CLOCK` after each. That stores 489,000 `ABANDONED` notices. The feed goes on with 200 loadings and a `CLOCK` every 0.1 s. A sends `RESUME lost 0`, and on reading its first notice, `LIMIT lost 100000`. It reads about 45,000 notices a second, and sends an `ACK` after each thousand.
- Right answer: the subscription carries on with its 1,000 partial matches. Rule 14 says that changing a limit never costs one, and A acknowledges as it reads, as README.md advises, over twenty times as fast as notices are made.
- What it did: notice 500001 was `ENDED lost unacked`, in both runs, so those 1,000 parcels are never reported. Without the `LIMIT`, the same session got past that number and didn't end, in both runs. NOTES.md says that an `ACK` waits behind another command, but not that it can cost this.

**2. `UNSUBSCRIBE` of a kept subscription counts partial matches that it has already reported, if the clock is moving.**
- Input: A keeps `lost`. Publish 10 loadings at time 1 and 99,990 at time 2, all of different parcels. Send `CLOCK 3` and then `CLOCK 7202`, waiting for each reply. A then sends `UNSUBSCRIBE lost`, and `CLOCK 7203` follows at once.
- Right answer: the matches that A is sent and the n of `OK n` add up to 100,000, since n is the partial matches that ended with the subscription. And n is at most 99,990, since ten were due before the command was sent.
- What it did: in 6 runs of 10, A got 4,806 matches and then `OK 100000`, which is 104,806 parcels. The other four got 10 and `OK 99990`. With `SUBSCRIBE`, all ten runs added up.

### For the owner to decide
Each is as README.md or NOTES.md describes it, and I saw each happen.
1. **Many subscribers together can keep the scanners refused,** though rules 10 and 13 read as if none could. Nobody gives way unless it alone keeps as much as the held events. In 64M, with the clock at 1, I published 3,000 events of 900 bytes dated 23 days ahead (about 4 MB). Twenty detached kept subscriptions, one for each depot, then filled the rest with notices. Every event got `ERR full` for the last 169 of 199 moves. With no events far ahead, a clock that trails by 10 s and twenty ordinary subscribers, events were refused in 72 of 300 moves. Should the held events be compared with what all the subscribers keep together?
2. **A busy subscription can't be lowered,** which is NOTES.md's open question. With `LIMIT 100` and a steady feed, `LIMIT lost 50` got `ERR too-low` at each of 194 moves. The ticket has no such refusal. Should it be accepted, and drain down?
3. **One scanner with a wrong date can shut out the others.** After 250,000 events dated 23 days ahead, a good event still got `ERR full` once the clock had moved a day.
4. **A mistyped first `CLOCK` needs a restart.** After `CLOCK 18000000000` on a fresh server, the right time and every real event got `ERR late`.

### README.md
- It gave `name-taken` before `unknown-name`. `SUBSCRIBE x a` and then `RESUME x 0` gets `ERR unknown-name`, as the ticket for kept subscriptions asked, so the README was wrong.
- It called more proved of stored notices than is. In a copy, I made three slips at once: a replaced connection still counted as attached, `RESUME` acknowledged one notice too many, and one `ACK` removed the whole subscription. All 227 claims were still proved.

The next commit corrects both.

## 2027-01-08, a second look, at 310dcb4
One new bug, and a wider form of bug 1 above. The code hasn't changed since that review, so its two bugs stand. I didn't go over what README.md calls proved again.

`loop` has the pattern `arrived depot=$d THEN arrived depot=$d WITHIN 7d`. Memory wasn't limited, except where I say so.

### What I tried
- Subscribers with more matching than one core can do, on one connection, on many, and kept (bug 1). Reconnecting with two kept subscriptions (bug 2).
- Heavy loads that do fit: 640 subscriptions to `lost` at 5,000 events a second, 300 subscribers who match each of 10,000 a second, and a replay of 2,000,000 events to 100 kept ones. Nobody was refused or cut off.
- A `CLOCK` whose connection closes or is reset during a move of 250,000 events, a `RESUME` from a connection that has closed its sending side, and a bad line amid 550,000 pipelined ones. No notice or earlier reply was lost.
- 9,700,000 events in 48M, while 54,000 kept subscriptions were made, cut off by a reset, resumed and removed. Every count was exact, and memory stayed at 8 MB. Servers of 32M to 256M had their room back each time that I filled and emptied them.

### Bugs
**1. Busy subscribers on separate connections hold up `CLOCK` for minutes, so scanners are refused and other subscribers are told late.**
- Input: 16 connections each subscribe to `loop` twice, and read all that they're sent. For three minutes, 20 scanners publish 10,000 arrivals a second between them, of 500 parcel ids, never at the same depot twice. So each id has its 100 partial matches, as `NOREAD` does. One client sends `CLOCK` every second, or as soon as it has its reply, 5 s behind the scanners. Another subscribes to `ping`, which is published once a second.
- Right answer: the subscribers who can't keep up get `BYE behind`, and everyone else carries on. README.md says that "the feed never waits" for such a subscriber, rule 6 that nobody else is held up, and rule 10 that none can keep the scanners refused. That's just what happened with the same 32 subscriptions on one connection, or kept: no event was refused, and each `ping` came within 6 s.
- What it did: in two runs, 981,792 and 1,186,776 of the 1,800,000 events got `ERR full`, beginning within the first minute and going on to the end. One `CLOCK` took 89 s, and in the other run 128 s. A `ping` came as much as 145 s and 227 s late. The sixteen did get `BYE behind` in the end.
- More connections make it worse. With 40 that had one `loop` each, two thirds of the events were refused, a `CLOCK` was still unanswered two minutes after the feed stopped, and nobody had been cut off. With 40 that each had a pattern of about 50 `UNLESS`es, 2,000 events a second were enough.

**2. Reconnecting with two kept subscriptions can end the first, or hang the connection, if it has a large backlog.** This is the earlier review's bug 1, but it needs no `LIMIT`.
- Input: A sends `KEEP lost LIMIT 1000 …` and `KEEP other damaged`, and closes. Store notices for `lost` as in that bug. A reconnects, sends `RESUME lost 0` and `RESUME other 0`, and acknowledges as it reads, as README.md advises.
- Right answer: A gets the backlog, and `lost` carries on. It did in each case below when I left out the second `RESUME`.
- What it did, with 489,000 stored, 2,000 more a second, and an `ACK` after each thousand: notice 500001 was `ENDED lost unacked`, so its 1,000 partial matches were lost. A `SYNC` in place of the second `RESUME` did the same.
- What it did, with 300,000 stored, no feed, and a client of one thread that sends an `ACK` after each notice: the server stopped taking in the `ACK`s, and each side waited for the other from notice 191,189. A minute later the connection was reset. With one `RESUME`, it all took 0.9 s. With 480,000 stored it hung at the same place, and with 100,000 it didn't hang.

### For the owner to decide
I saw each of these happen, and none breaks a rule.
1. **A wrong year that's published before the first `CLOCK` is held for good.** I sent 250,000 events dated 2037, and then set the clock to 2027. A good event got `ERR full`, and still did once the clock had moved 360 days. README.md says to set the clock first, but after a restart the scanners may get there sooner. Should the first `CLOCK` do something about events that are over 30 days ahead of it?
2. **A name that's been reused resumes someone else's subscription, with no warning.** While A was away, B removed `lost`, kept `lost damaged`, and read three notices without acknowledging. A's `RESUME lost 2` got `OK 2`, which acknowledged two of B's notices for good, and A was sent the third. Should `RESUME` be able to tell two such subscriptions apart?
3. **`depot==oslo` in a pattern is accepted, and means the value `=oslo`.** So `loaded THEN NO unloaded depot==oslo WITHIN 2h` reported a parcel lost that was unloaded at oslo. Should it be refused as a likely slip, as a variable that appears only once is?
