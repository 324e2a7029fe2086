# Reviews

## 2027-01-07, of a2126f5
Four bugs, each of which can keep a move from ending as `moved`. I found no lost write, no key that both sides served and no panic.

I used callers of my own, on a simulated clock. They tried links that lose or swap a message, windows of 4 to 128, slow scans, and throttles under late, slow and refused writers. These went well:
- 100,000 random moves with losses, crashes, times out of order, empty and adjacent keys, empty ranges, and the smallest and largest settings and sizes. Each ended with the right data, inside the range and outside it.
- A freeze of a million keys (1.6 s), a window of 100,000, values of 200 MB, README.md's example and the demo.

### Bugs
Settings are the defaults unless given. In 1 to 3, keys have 8 bytes and values 992, and the budget is 100 keys, 64,000 bytes and 200 ms. The link is like that of tests/link.tests: it queues, has a delay of 5 ms each way, and the destination takes 3 ms over an update and queues messages meanwhile.

**1. One lost or swapped message has gigabytes sent again, and a few can keep a move from ending.**
- Input: 200,000 rows, a link of 10 MB/s, a `window` of 64 and no writes. The first copy of batch 10 is lost, and nothing else is.
- Right: the loss costs a wait and a few windows, of 6.4 s each. With no loss, the move takes 20 s and 202 messages.
- Seen: it takes 444 s and 4,427 messages, or 4.4 GB for 200 MB of data. A window of 32 takes 126 s, and one of 16 takes 44 s.
- Second input: the same rows and link, a `window` of 16, and a budget of 500 keys, 500,000 bytes and 200 ms. Clients write 4,000 random keys a second, which is 40% of the link. Nothing is lost, but the first copy of every 50th message arrives just after the one that follows it.
- Right: it ends, by rule 9 of NOTES.md, since a window crosses in 1.6 s. Without the swaps it ends in 27 s.
- Seen: it's still copying after 30 minutes, having sent 18,031 messages, of which 3,244 were new. With a window of 4 it ends in 32 s.

**2. Once three freezes have run out of time, a throttle that waits for a stall never starts.**
- Input: 2,000 rows, a link of 1 MB/s and README.md's throttle (share 50, floor 10,000, `:on_stall`). One write of 10 bytes begins at 0 s and ends at 10 s, so freezes run out of time meanwhile. From 9 s on, clients try 2,000 writes a second to random keys, and give up on any that's held.
- Right: the passes stop shrinking, so the trend is `stalled` by NOTES.md, the throttle starts, and the move ends (rule 14). It ends in 15 s if the same clients start at 0 s.
- Seen: it's still copying after an hour, with 1,486 keys in the remainder and no `limit()`. The trend has been `freezes_expire` since 4.6 s, which is documented in `Trend` as meaning that the remainder fits. A share of 1 and a floor of 1 make no difference.

**3. A lost batch isn't sent again while scans keep bringing new ones, so one lost packet can call a move off.**
- Input: 50,000 rows, a link of 10 MB/s, a `window` of 16, a `max_silence` of 10 s and no writes. Each scan takes 700 ms, and `next` is called whenever anything happens or a wait ends. Batches 1 to 4 are each acknowledged in about 0.1 s. The first copy of batch 5, sent at 3.5 s, is lost, and nothing else is.
- Right: it's sent again at 4.5 s, and the move ends as `moved`. README.md says "While acknowledgments come within `resend_after`, a lost batch is sent again after that long", and that scans "can take as long as they like". With scans of 1.1 s, it is sent again after 1 s, and the move gets there.
- Seen: it's never sent again, and the move is called off at 13.5 s, with a healthy destination. Without `max_silence`, it's sent again after 11.5 s. With every setting at its default and scans of 900 ms, that takes 3.7 s.

**4. Clients whose writes are all refused can keep a move from ending under even the lowest throttle, and the trend doesn't say so.**
- Input: 20,000 rows, with keys of 8 bytes and values of 200, and a budget of 300 keys, 1 MB and 200 ms. Every message is acknowledged after 20 ms. Each of 500 clients tries a compare-and-set of 8 bytes on its own key, calls `end_refused_write` 5 ms later, and begins again as soon as it may, before the next step is asked for. The throttle has a share of 1 and a floor of 1, the lowest there are, and starts `:at_once`.
- Right: it ends, by rule 14. It does so in 0.24 s if the same clients call `end_write`.
- Seen: it's still copying after 10 minutes, with nothing left to copy, a remainder of 500 keys, a limit of 416,000 and the trend `unknown`. A throttle that waits for a stall never starts, with these rows or with 500 rows and writes of 200 bytes.

### For the owner to decide
These look deliberate or aren't promised, but could hurt a user. I saw each of them.
- **A crash can undo an abort.** `abort()` succeeded, the source crashed before the next save, and the recovered move ended as `moved`. Before this review, only NOTES.md said so.
- **A destination that's lost for good during the handover leaves the range unusable.** With an empty replacement, reads and writes were still held after an hour, though the source had all the data. Neither `abort()` nor `max_silence` applies then, and no way out is described.
- **A throttle can starve one client.** Of two that asked every millisecond for 10 minutes, always in the same order, the first had 601 writes served and the second none. The user has to keep writes in order, which README.md did not say before this review.
- **A damaged message is stored.** With one bit of a value flipped, an encoded message still decodes, and the destination takes it. The user's transport has to catch that.
- **The source's own resending can get a move called off** on a slow link that loses nothing. That's the open question in NOTES.md, and tests/slow_link.tests has the case.
