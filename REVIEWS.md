# Reviews

Bugs 1 to 3 and 5 to 7 have since been fixed. The owner has kept 4 and 8 as limits of the throttle, and has settled the question about silences. README.md gives all three.

## 2027-01-07, of a2126f5
Four bugs, each of which can keep a move from ending as `moved`. I found no lost write, no key that both sides served and no panic.

I used callers of my own, on a simulated clock. They tried links that lose or swap a message, windows of 4 to 128, slow scans, and throttles under late, slow and refused writers. These went well:
- 100,000 random moves with losses, crashes, times out of order, empty and adjacent keys, empty ranges, and the smallest and largest settings and sizes. Each ended with the right data, inside the range and outside it.
- A freeze of a million keys (1.6 s), a window of 100,000, values of 200 MB, README.md's example and the demo.

### Bugs
Settings are the defaults unless given. In 1 to 3, keys have 8 bytes and values 992, and the budget is 100 keys, 64,000 bytes and 200 ms. The link is like that of tests/link.tests: it queues, has a delay of 5 ms each way, and the destination takes 3 ms over an update and queues messages meanwhile.

**1. One lost or swapped message has gigabytes sent again, and a few can keep a move from ending.**
- Input: 200,000 rows, a link of 10 MB/s, a `window` of 64 and no writes. The first copy of batch 10 is lost, and nothing else is.
- Right: the loss costs a wait and a few windows, of 6.4 s each. With no loss, the move takes 20 s and 202 messages.
- Seen: it takes 444 s and 4,427 messages, or 4.4 GB for 200 MB of data. A window of 32 takes 126 s, and one of 16 takes 44 s.
- Second input: the same rows and link, a `window` of 16, and a budget of 500 keys, 500,000 bytes and 200 ms. Clients write 4,000 random keys a second, which is 40% of the link. Nothing is lost, but the first copy of every 50th message arrives just after the one that follows it.
- Right: it ends, by rule 9 of NOTES.md, since a window crosses in 1.6 s. Without the swaps it ends in 27 s.
- Seen: it's still copying after 30 minutes, having sent 18,031 messages, of which 3,244 were new. With a window of 4 it ends in 32 s.

**2. Once three freezes have run out of time, a throttle that waits for a stall never starts.**
- Input: 2,000 rows, a link of 1 MB/s and README.md's throttle (share 50, floor 10,000, `:on_stall`). One write of 10 bytes begins at 0 s and ends at 10 s, so freezes run out of time meanwhile. From 9 s on, clients try 2,000 writes a second to random keys, and give up on any that's held.
- Right: the passes stop shrinking, so the trend is `stalled` by NOTES.md, the throttle starts, and the move ends (rule 14). It ends in 15 s if the same clients start at 0 s.
- Seen: it's still copying after an hour, with 1,486 keys in the remainder and no `limit()`. The trend has been `freezes_expire` since 4.6 s, which is documented in `Trend` as meaning that the remainder fits. A share of 1 and a floor of 1 make no difference.

**3. A lost batch isn't sent again while scans keep bringing new ones, so one lost packet can call a move off.**
- Input: 50,000 rows, a link of 10 MB/s, a `window` of 16, a `max_silence` of 10 s and no writes. Each scan takes 700 ms, and `next` is called whenever anything happens or a wait ends. Batches 1 to 4 are each acknowledged in about 0.1 s. The first copy of batch 5, sent at 3.5 s, is lost, and nothing else is.
- Right: it's sent again at 4.5 s, and the move ends as `moved`. README.md says "While acknowledgments come within `resend_after`, a lost batch is sent again after that long", and that scans "can take as long as they like". With scans of 1.1 s, it is sent again after 1 s, and the move gets there.
- Seen: it's never sent again, and the move is called off at 13.5 s, with a healthy destination. Without `max_silence`, it's sent again after 11.5 s. With every setting at its default and scans of 900 ms, that takes 3.7 s.

**4. Clients whose writes are all refused can keep a move from ending under even the lowest throttle, and the trend doesn't say so.**
- Input: 20,000 rows, with keys of 8 bytes and values of 200, and a budget of 300 keys, 1 MB and 200 ms. Every message is acknowledged after 20 ms. Each of 500 clients tries a compare-and-set of 8 bytes on its own key, calls `end_refused_write` 5 ms later, and begins again as soon as it may, before the next step is asked for. The throttle has a share of 1 and a floor of 1, the lowest there are, and starts `:at_once`.
- Right: it ends, by rule 14. It does so in 0.24 s if the same clients call `end_write`.
- Seen: it's still copying after 10 minutes, with nothing left to copy, a remainder of 500 keys, a limit of 416,000 and the trend `unknown`. A throttle that waits for a stall never starts, with these rows or with 500 rows and writes of 200 bytes.

### For the owner to decide
These look deliberate or aren't promised, but could hurt a user. I saw each of them.
- **A crash can undo an abort.** `abort()` succeeded, the source crashed before the next save, and the recovered move ended as `moved`. Before this review, only NOTES.md said so.
- **A destination that's lost for good during the handover leaves the range unusable.** With an empty replacement, reads and writes were still held after an hour, though the source had all the data. Neither `abort()` nor `max_silence` applies then, and no way out is described.
- **A throttle can starve one client.** Of two that asked every millisecond for 10 minutes, always in the same order, the first had 601 writes served and the second none. The user has to keep writes in order, which README.md did not say before this review.
- **A damaged message is stored.** With one bit of a value flipped, an encoded message still decodes, and the destination takes it. The user's transport has to catch that.
- **The source's own resending can get a move called off** on a slow link that loses nothing. That's the open question in NOTES.md, and tests/slow_link.tests has the case.

## 2027-01-07, a second look, of f351c04
Four more bugs, numbered on from those above. None of them needs a lost or swapped message. So long as the user does their part, I found no lost write and no panic.

The code hasn't changed since the review above, so I tried what it didn't: the length of the freeze and the handover, rows of mixed sizes, a destination that doesn't queue, writes that time out, and the mistakes that README.md warns of. I compared 2,765 random moves on links that lose nothing with the same moves when nothing is sent again. Three were still copying after an hour, each with a few large values, as in bug 6. These went well:
- Records and an acknowledgment written by the first version (ce8ae08) still open. A record that's cut short, or is the other side's, doesn't decode.
- A separate project that added the package, with eight tasks writing through one shared source.
- 300,000 rows with a `batch_keys` from 1 to the largest Int (under 0.2 s each), and 80,000 writes in progress at once, with a step after each one's end (2 s).

### Bugs
Settings are the defaults unless given, and keys have 8 bytes. The link is the one above, and loses nothing. Clients give up on a write that's held. "Without resending" means a `resend_after` of an hour.

**5. The source's own resending holds every read and write for 24 s, with a healthy link and destination.**
- Input: 20,000 rows with values of 92 bytes, a link of 1 MB/s, and a budget of 100 keys, 10 MB and 10 s. The only write puts 8 MB under the first key, at 1 s.
- Right: the freeze takes the 8 s that the value needs, and the handover takes a round trip. Without resending it takes 13 ms, and the move is done at 10 s. README.md gives the handover no time limit, but SPEC.md asks for a short freeze, and here nothing is down, lost or left to copy.
- Seen: the freeze takes 8 s, and then `handing_over` lasts 24 s, in which reads are held too and an abort is refused. So writes are held for 32 s under a budget of 10 s. A `max_silence` of 10 s makes no difference.
- Second input: 5,000 rows with values of 992 bytes, no writes, and a budget of 50,000 keys, 4 MB and 30 s. The freeze has nothing to copy, and takes 13 ms without resending. It lasts 10 s on a link of 500 kB/s. At 150 kB/s, the first one runs out of its 30 s.

**6. One large value that's rewritten now and then keeps a move from ending, though the writers use under half of the link.**
- Input: 50,000 rows with values of 192 bytes, except that the first has 5 MB. The link is 1 MB/s, and the budget is 100 keys, 100,000 bytes and 200 ms. The large value is rewritten every 15 s, and 500 random rows are each second, which together is 43% of the link.
- Right: it ends, by rule 9 of NOTES.md, since a window crosses in under 6 s. Without resending it ends in 21 s. NOTES.md only excuses writers that "nearly fill the link".
- Seen: it's still copying after an hour, with each of five seeds. It has sent 3.6 GB for 15 MB of data, and no freeze has begun.

**7. If the destination doesn't queue messages, resending keeps a move from ending, even with the default window.**
- Input: 100,000 rows with values of 992 bytes, a link of 10 MB/s, and a budget of 2,000 keys, 2 MB and 1 s. Clients write 3,000 random rows a second, which is 30% of the link. The destination takes 120 ms over an update, and each message is passed to `receive` as it arrives.
- Right: it ends, by rule 9, since a window gets across and is stored within a few seconds. README.md only suggests a queue "to save bandwidth". The move ends in 16 s with one, and in 40 s without one if the `window` is 1.
- Seen: it's still copying after 30 minutes, having sent 18,194 messages, of which 5,033 were new, or 17 GB.

**8. Small writes that time out on large rows get past the lowest throttle, and keep a move from ending.**
- Input: 2,000 rows with values of 100 kB, a link of 10 MB/s, and a budget of 100 keys, 1 MB and 200 ms. The throttle has a share of 1 and a floor of 1, and starts `:at_once`. Clients try 200 writes of 10 bytes a second, to random rows. Each one fails and leaves the old value, and is reported by `end_write`, as it should be "if in doubt".
- Right: it ends, by rule 14, and none of the throttle's limits in README.md applies. It ends in 20 s if the same clients call `end_refused_write`, or really write 100 kB each.
- Seen: it's still copying after 30 minutes and 18 GB. The throttle has held none of the 360,001 writes, and the remainder is reported as 26 kB when 146 MB is waiting. Single messages reach 100 MB, with no freeze and a `batch_bytes` of 1 MiB. README.md only warns of that for a freeze's batch.

### For the owner to decide
These are deliberate, or follow a mistake that README.md warns of, but could hurt a user. I saw each of them.
- **Starting a move twice under one id can lose a write, with no warning.** That's what follows if the source's record is lost, or if `start` is called in place of `recover`. Of 10,000 rows, four batches had been stored, and then one of those rows changed. A new `Source.start` with the same plan ended as `moved` with the old value, and no call failed. With eight batches stored, its acknowledgments are refused instead.
- **One slow, large write has the throttle shut out nearly everyone else, on an idle link.** A write of 5 MB took 10 s, under a budget of 500,000 bytes and README.md's throttle, on a link of 10 MB/s. The trend became `stalled`, and the speed was taken from the tiny passes meanwhile. Clients that tried 2,000 writes a second had 38 served, until that write ended. With no throttle, nearly all were served, and the move took 0.2 s longer.
- **An abort erases the destination's own rows in the range, even if nothing was ever copied.** So aborting at once doesn't save a move that was pointed at the wrong machine. Only NOTES.md says so.
- **A destination that's replaced by an empty one during the copying never catches up.** After 100 minutes the move was still copying, with the trend `unknown` and no failure. Aborting it works.
