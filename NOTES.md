# Notes

## Open questions about the spec
There are none.

## Rules that must always hold
1. The two sides never accept writes for the same key at once.
2. At handover the destination holds exactly the source's data, including deletions.
3. The freeze begins only when the remainder fits the user's budget.
4. Abort is refused after ownership passes. Before that it always works, and the source serves again at once.
5. A crash of either side, or a message that's lost, late or repeated, breaks none of these rules. The user makes sure that nothing from before a crash lands after recovery.
6. A request is never sent back and forth between the two sides.
7. The destination's data outside the range is never touched.
8. Another move's messages and acknowledgments change nothing, even if it had the same range.
9. Sending again never keeps a move from ending on a link that loses nothing, if a full window gets across and is stored within 30 times `resend_after`. That's so for rows of any size, and whether or not the destination queues messages. It doesn't stop `max_silence` from calling the move off.
10. A freeze holds no write once it has read more than its budget allows.
11. A freeze that's given up loses nothing.
12. Whatever the destination does, a throttle holds writes no longer than the last write that it served takes at the floor.
13. Over any stretch of time, a throttle's charges, less what it gives back, are at most what the limit allowed, plus a full allowance and one write.
14. With a floor and a share that are low enough, a throttled move ends however fast clients try to write, and loses no write that was served. That excepts clients whose writes are all refused, and those whose small writes fail on large rows.
15. If each message's acknowledgment is reported less than `max_silence` after it was first sent, the source never calls the move off, however long the user's scans, reads and writes take.
16. A move that's called off loses no write that was served.
17. A throttle that waits for a stall starts once the passes stall, whatever became of earlier freezes.
18. A lost or swapped message costs at most a wait and a few windows, and a move ends once the losses stop, if the copying outpaces the writers.
19. No more batches are unacknowledged than the window allows.

## Other rules
- Ownership passes when the source asks for its handover record to be saved, since that save may land even if it's never confirmed. If the destination dies then, requests are held until it's back.
- The budget is keys and bytes, which the remainder has to fit, and a time after which a freeze is given up.
- A key counts for its own length plus the largest size given for its value since it was last read, which can put a freeze off by a pass. A key that's both changed and being written counts twice.
- A stall is reported, and the copying goes on. Unless the user has given a throttle, whether to slow the writers, raise the budget or abort is left to them.
- A pass begins only when the one before has been acknowledged.
- After a freeze runs out of time, no other begins for the `time` that it had. A new budget doesn't affect a freeze that has begun, or the rest that follows it.
- No rest follows a freeze that read too much, and the next may begin once that pass is acknowledged. `copied` isn't told the time, so that holds even if the freeze's time was up, unless an earlier call had ended it.
- The destination has to acknowledge something during the freeze, even an empty batch, before it's given the range.
- After the first pass, the trend is `stalled` when the best of the last `patience` passes isn't a tenth below the best of those before, in keys or bytes, whichever is over the budget. Otherwise it's `freezes_expire` after `patience` freezes have run out of time or read too much under one budget. It only looks at finished passes and, given `expected_keys`, at the rows that the first has scanned, so a silent destination doesn't change it.
- A key that counts for more than `batch_bytes` is copied in a batch of its own after the first pass. In the first pass, the limits are advice to the user's scan.
- A range includes its start and not its end. One whose end isn't after its start is empty, and moves like any other.
- Whatever the destination already had in the range is erased, by the copy or by an abort.
- A source that crashes before its abort is saved goes back to copying, and one that crashes before its handover is saved still owns the range.
- The destination drops a message that comes early, or while it's storing another, and its next acknowledgment has the source send the rest again at once, unless they have gone out again since that drop. The source only has to wait to send again if a packet is lost, or if its first message after an abort or a crash finds the destination busy.
- After a drop, fewer batches are on their way at once: half as many if only one got through, or as many as fill the quickest round trip, and at least two, if they were queueing on the link and hadn't all arrived. One more is allowed after every n acknowledgments without a drop, where n counts the cuts since the source started. Only one batch is read ahead of that limit.
- A batch is only sent again once the destination has shown that it's missing. When a wait ends, the source sends a probe to ask, which is an empty batch with the number 0. A destination that's storing an update doesn't say.
- The wait for a batch runs from when it last went out or was asked about, or from the acknowledgment of the one before if that's later. Newer batches don't put it off.
- After a silence, the wait is `resend_after` again once a batch that was first sent after it is acknowledged within `resend_after`, or two in a row if the link had been slow. While more batches are on their way, it's enough that such a batch's acknowledgment follows the one before that soon.
- On a link whose acknowledgments come more than `resend_after` apart, the wait never shrinks, so it can reach the full 64 times. Making good a loss starts it over, and so does a crash of the source.
- Each copy of a lost batch waits twice as long as the last. If an earlier copy is stored after all, because probes overtook it, the wait stays at least that long until a batch is really lost.
- A report that wasn't asked for or has the wrong shape fails, and changes nothing. So does an acknowledgment that's ahead of the source's newest message. One from an earlier attempt or another move is ignored.
- The speed is the bytes of keys and values in this pass's acknowledged batches, over the time since its first scan or read was handed out, rounded down to whole bytes a second. A deleted key counts for its length. It's worked out whenever a batch is first acknowledged, even an empty one, unless no time has passed. It outlasts the copying, but not a crash.
- A later pass that began with a remainder within the budget leaves the speed alone. So does every pass that begins during a freeze, whatever budget has been given since.
- A throttle that waits for a stall starts when `next` returns any step, even a wait, and leaves the trend `stalled`. It stays on until the stage is no longer `copying`. Giving the same one again changes nothing, and a different one, or the same one after its removal, starts afresh.
- While a throttle is on and there's a speed, the limit is its share of the speed, rounded down, or its floor if that's more.
- Writes under a limit share an allowance, which starts full, grows at the limit of the moment and never exceeds a tenth of a second's worth. So a lower limit cuts it at once, and a higher one doesn't fill it. If times are reported out of order, an earlier one adds nothing to it.
- While the allowance is below zero, every write to the range is held, and a wait ends no later than the first microsecond when it's back at zero. Otherwise a write of any size is served, outside a freeze, and costs its key's length plus its value's size.
- A write that this throttle charged gets back the size at which its key was already waiting when it ended, up to its cost, or nothing if the first pass has yet to cover that key. A refused one gets back all of its cost.
- A silence begins when a message is handed out to be sent, unless one is under way. An acknowledgment of something new ends it, and begins another if a message that was sent is still unanswered. If times are reported out of order, that one doesn't begin before the oldest such message was first sent. An acknowledgment that's repeated, ignored or refused does neither.
- Once a silence has lasted `max_silence`, the next call of `next` or `begin_write` aborts the move before it does anything else, even for a key outside the range. An acknowledgment that's reported before that call still counts. A wait ends no later than that moment.
- Only a source that's `copying` calls a move off, so a silence during the handover or an abort changes nothing. If the user's abort comes before that call, the source doesn't report it as its own, however long the silence was. A crash forgets that report, and any silence.
