# Reviews

## 2027-01-08, at d52a23a
Two bugs, both in kept subscriptions. I found no wrong match, and no wrong `ABANDONED` total.

`lost` below has the pattern `loaded THEN NO unloaded WITHIN 2h`. A is a subscriber, and another connection sends the events and moves the clock.

### What I tried
- 820,000 events against a model of my own, with random patterns, while six subscribers raced the feed with `LIMIT`, `ACK` and `RESUME`. Every notice agreed, under about 1,200 limits.
- Odd text and numbers, the longest lines, CRLF, a line cut short, silence, split lines, readers as slow as 5 KB a second, and a shutdown while busy.
- 100 kept subscriptions with 1,000 subscribers. Nothing took longer than its size explains.
- 96 subscriptions that hoard memory, in 64M to 1G, beside modest ones. The modest ones kept their partial matches and stored notices, and no scanner was reset. Two `CLOCK`s back to back in a full server cost no kept subscription its notices either.

### Bugs
**1. A `LIMIT` that's sent during a large backlog ends the kept subscription, and loses its partial matches.**
- Input: A sends `KEEP lost LIMIT 1000 …`, and closes. Publish 10,000 loadings of new parcels at each time from 0 to 48, with a `CLOCK` after each. That stores 489,000 `ABANDONED` notices. The feed goes on with 200 loadings and a `CLOCK` every 0.1 s. A sends `RESUME lost 0`, and on reading its first notice, `LIMIT lost 100000`. It reads about 45,000 notices a second, and sends an `ACK` after each thousand.
- Right answer: the subscription carries on with its 1,000 partial matches. Rule 14 says that changing a limit never costs one, and A acknowledges as it reads, as README.md advises, over twenty times as fast as notices are made.
- What it did: notice 500001 was `ENDED lost unacked`, in both runs, so those 1,000 parcels are never reported. Without the `LIMIT`, the same session got past that number and didn't end, in both runs. NOTES.md says that an `ACK` waits behind another command, but not that it can cost this.

**2. `UNSUBSCRIBE` of a kept subscription counts partial matches that it has already reported, if the clock is moving.**
- Input: A keeps `lost`. Publish 10 loadings at time 1 and 99,990 at time 2, all of different parcels. Send `CLOCK 3` and then `CLOCK 7202`, waiting for each reply. A then sends `UNSUBSCRIBE lost`, and `CLOCK 7203` follows at once.
- Right answer: the matches that A is sent and the n of `OK n` add up to 100,000, since n is the partial matches that ended with the subscription. And n is at most 99,990, since ten were due before the command was sent.
- What it did: in 6 runs of 10, A got 4,806 matches and then `OK 100000`, which is 104,806 parcels. The other four got 10 and `OK 99990`. With `SUBSCRIBE`, all ten runs added up.

### For the owner to decide
Each is as README.md or NOTES.md describes it, and I saw each happen.
1. **Many subscribers together can keep the scanners refused,** though rules 10 and 13 read as if none could. Nobody gives way unless it alone keeps as much as the held events. In 64M, with the clock at 1, I published 3,000 events of 900 bytes dated 23 days ahead (about 4 MB). Twenty detached kept subscriptions, one for each depot, then filled the rest with notices. Every event got `ERR full` for the last 169 of 199 moves. With no events far ahead, a clock that trails by 10 s and twenty ordinary subscribers, events were refused in 72 of 300 moves. Should the held events be compared with what all the subscribers keep together?
2. **A busy subscription can't be lowered,** which is NOTES.md's open question. With `LIMIT 100` and a steady feed, `LIMIT lost 50` got `ERR too-low` at each of 194 moves. The ticket has no such refusal. Should it be accepted, and drain down?
3. **One scanner with a wrong date can shut out the others.** After 250,000 events dated 23 days ahead, a good event still got `ERR full` once the clock had moved a day.
4. **A mistyped first `CLOCK` needs a restart.** After `CLOCK 18000000000` on a fresh server, the right time and every real event got `ERR late`.

### README.md
- It gave `name-taken` before `unknown-name`. `SUBSCRIBE x a` and then `RESUME x 0` gets `ERR unknown-name`, as the ticket for kept subscriptions asked, so the README was wrong.
- It called more proved of stored notices than is. In a copy, I made three slips at once: a replaced connection still counted as attached, `RESUME` acknowledged one notice too many, and one `ACK` removed the whole subscription. All 227 claims were still proved.

The next commit corrects both.
