# Notes

## Open questions about the spec
There are none.

## Rules that must always hold
1. The two sides never accept writes for the same key at once.
2. At handover the destination holds exactly the source's data, including deletions.
3. The freeze begins only when the remainder fits the user's budget, and holds no write once it has read more than that budget allows.
4. Abort is refused after ownership passes. Before that it always works, and the source serves again at once.
5. No write that was served is lost, even if a freeze is given up, or the move is throttled or called off.
6. A crash of either side, or a message that's lost, late or repeated, breaks none of these rules. The user makes sure that nothing from before a crash lands after recovery.
7. A request is never sent back and forth between the two sides.
8. The destination's data outside the range is never touched.
9. Another move's messages and acknowledgments change nothing, even if it had the same range.
10. No more batches are unacknowledged than the window allows.
11. Sending again never keeps a move from ending on a link that loses nothing, if a full window gets across and is stored within 30 times `resend_after`. That's so for rows of any size, and whether or not the destination queues messages. It doesn't stop `max_silence` from calling the move off.
12. A lost or swapped message costs at most a wait and a few windows, and a move ends once the losses stop, if the copying outpaces the writers.
13. A throttle that waits for a stall starts once the passes stall, whatever became of earlier freezes.
14. Whatever the destination does, a throttle holds writes no longer than the last write that it served takes at the floor.
15. Over any stretch of time, a throttle's charges, less what it gives back, are at most what the limit allowed, plus a full allowance and one write.
16. With a floor and a share that are low enough, a throttled move ends however fast clients try to write. That excepts clients whose writes are all refused, and those whose small writes fail on large rows.
17. If each message's acknowledgment is reported less than `max_silence` after it was first sent, the source never calls the move off, however long the user's scans, reads and writes take.

## Other rules
### Ranges, reports and ownership
- A range includes its start and not its end. One whose end isn't after its start is empty, and moves like any other.
- A report that wasn't asked for or has the wrong shape fails. So does an acknowledgment that's ahead of the source's newest message. One from an earlier attempt is ignored.
- Ownership passes when the source asks for its handover record to be saved, since that save may land even if it's never confirmed.

### Passes and freezes
- A pass begins only when the one before has been acknowledged.
- A key that's both changed and being written counts twice in the remainder.
- A key that counts for more than `batch_bytes` is copied in a batch of its own after the first pass. In the first pass, the limits are advice to the user's scan.
- The destination has to acknowledge something during the freeze, even an empty batch, before it's given the range.
- After a freeze runs out of time, no other begins for the `time` that it had. A new budget doesn't affect a freeze that has begun, or the rest that follows it.
- A freeze counts each key that it reads at its length plus the largest value read. No rest follows one that read too much, even if its time was up, unless an earlier call had ended it.
- After the first pass, the trend is `stalled` when the best of the last `patience` passes isn't a tenth below the best of those before, in keys or bytes, whichever is over the budget. Otherwise it's `freezes_expire` after `patience` freezes have run out of time or read too much under one budget. A silent destination doesn't change it.
- The first pass's count of rows starts over when the copy does, and changes nothing but the trend. The copying goes on after any stall, and may still end.

### Sending again
- The destination drops a message that comes early, or while it's storing another. Its next acknowledgment has the source send the rest again at once, unless they have gone out again since that drop. So the source only waits to send again if a packet is lost, or if its first message after an abort or a crash finds the destination busy.
- After a drop, fewer batches are on their way at once: half as many if only one got through, or as many as fill the quickest round trip, and at least two, if they were queueing on the link and hadn't all arrived. One more is allowed after every n acknowledgments without a drop, where n counts the cuts since the source started. Only one batch is read ahead of that number.
- A probe is an empty batch with the number 0. A destination that's storing an update doesn't tell it what's missing.
- The wait for a batch runs from when it last went out or was asked about, or from the acknowledgment of the one before if that's later. Newer batches don't put it off.
- After probes, the wait is `resend_after` again once a batch that was first sent after them is acknowledged within `resend_after`, or two in a row if the link had been slow. While more batches are on their way, it's enough that such a batch's acknowledgment follows the one before that soon. On a slower link, only making good a loss or a crash of the source shortens it.
- Each copy of a lost batch waits twice as long as the last. If an earlier copy is stored after all, because probes overtook it, the wait stays at least that long until a batch is really lost.

### The speed and the throttle
- The speed is worked out whenever a batch is first acknowledged, even an empty one, unless no time has passed. A deleted key counts for its length. The speed outlasts the copying, but not a crash.
- A later pass that begins with a remainder within the budget leaves the speed alone. So does every pass that begins during a freeze, whatever budget has been given since.
- The speed and the limit are rounded down to whole bytes a second, and a held write's wait is rounded up to a microsecond.
- A lower limit cuts the allowance at once, and a higher one doesn't fill it. If times are reported out of order, an earlier one adds nothing to it.

### Silences
- An acknowledgment that's repeated, ignored or refused neither ends a silence nor begins one, even as a probe's answer. If times are reported out of order, a silence doesn't begin before the oldest unanswered message was first sent.
- Even a write outside the range calls a move off. If the user's abort comes first, the source doesn't report it as its own, however long the silence was. A crash forgets any silence.
