# shardmove
Moves a range of keyed data from one owner to another while writes continue. It copies the range in passes, freezes writes briefly once little is left, hands over ownership and then redirects requests. Until the handover you can abort.

The package does no input or output. A `Source` runs beside the old owner and a `Destination` beside the new one. You report writes, batches, acknowledgments and the time, and they say what to read, send and save, and whether to serve, hold or redirect each request. Keys and values are bytes. The network may lose, repeat and reorder messages, and either side may crash.

Add it to a Stet project with `stet add DIR local/shardmove`, where DIR is this folder.

## A whole move
```stet
import local/shardmove { Budget, Destination, Key, Plan, Range, Row, Source, Value }

fn main() {
  var old_rows = Map<Key, Value>(), new_rows = Map<Key, Value>()
  for name in ["ann", "bo"] { old_rows[name.bytes] = "hello".bytes }

  plan = Plan { id: 1, range: Range { start: "a".bytes, end: "n".bytes } }
  var source = Source.start(plan, Budget { keys: 100, bytes: 64_000, time: 200ms })
  var destination = Destination.start(plan)

  loop {
    now = Clock.monotonic()
    match source.next(now) {
      :save(_record) => source.saved()  // Make the record durable first.
      :scan(scan) => {
        keys = old_rows.keys().filter(key => scan.range.has(key)).sorted()
        rows = keys.first_items(scan.max_keys).map(key => Row { key, value: old_rows[key] })
        source.scanned(rows, has_more: rows.size < keys.size)
      }
      :read(keys) => source.copied(keys.map(key => old_rows.get(key)))
      :send(message) => match destination.receive(message) {
        :store(update) => {
          if update.batch.erase is some(span) { new_rows.retain((key, _) => not span.has(key)) }
          for change in update.batch.changes {
            match change.value {
              some(value) => new_rows[change.key] = value
              none => new_rows.swap_remove(change.key)
            }
          }

          // Make the data durable first, and then update.record.
          source.receive(destination.stored(), now)
        }
        :send(ack) => source.receive(ack, now)
        :drop(_reason) => {}
      }
      :wait(_until) => {}  // Sleep until then, or until something else happens.
      :done => break
    }

    // Meanwhile, a client deletes a key. The other answers are :hold, :redirect and :outside.
    key: Key = "bo".bytes
    if source.begin_write(key, 0, now) is :serve(ticket) {
      old_rows.swap_remove(key)
      source.end_write(ticket)
    }
  }

  Console.print("{source.stage()}, with {new_rows.size} key")  // moved, with 1 key
}
```
demo/main.stet is a fuller program to start from, with an ordered store, saved records, and writes that are held and redirected. Build it with `stet build demo/main.stet -o tmp/demo`, and run `tmp/demo`.

## Requests
Ask `source.begin_write(key, value_size, now)`, `source.route_read(key)` or `destination.route(key)`. A key that isn't in the range gets `:outside`. Keep a held request, and ask again after the next step.

| While the move is | Reads at the source | Writes at the source | At the destination |
|-|-|-|-|
| `copying` | serve | serve, unless a throttle holds them | redirect |
| `copying`, and `is_frozen()` | serve | hold | redirect |
| `handing_over` | hold | hold | redirect, then hold, then serve |
| `moved` | redirect | redirect | serve |
| `aborting` or `aborted` | serve | serve | redirect |

## Steering
- **The budget.** After each pass, the freeze begins if `remainder()` is within the budget's `keys` and `bytes`. A changed key counts at the largest size that you reported since it was last read. If the rest isn't copied within its `time`, writes resume and the source tries again later. `set_budget` changes it.
- **A freeze that reads too much.** If a write timed out or was overwritten, its key's value is copied again, and may be far larger than the size that you reported. So a freeze adds up what it really reads, with each key once, at its length plus the largest value read. When `copied` takes that over the budget's `bytes`, writes resume at once. Those values are still copied, and then another freeze may begin. Such a freeze can still begin, and holds writes until that read is reported, and its batch can exceed `batch_bytes`.
- **`trend()`** is `unknown`, `converging`, `stalled` or `freezes_expire`. Whenever the passes are stalled it's `stalled`, however many freezes were given up. For a stall, throttle the writers. For either of the last two, you can change the budget or abort.
- **A first pass that's being outrun.** If rows are added ahead of the scan faster than it copies them, it never ends, whatever the budget. To be told, set `expected_keys` to about how many keys the range holds. The trend is then `stalled` while the first pass is unfinished and has scanned more than `patience` times that many rows. The count starts over when the copy does, and changes nothing but the trend. A pass that's called stalled may still end.
- **`abort()`** makes the source serve again at once, and has the destination erase its copy. From `handing_over` on, it fails with `:ownership_passed`. So if the destination dies just then, requests are held until it's back.
- **`Settings`**, the last argument of `Source.start`, has the size of a batch, how many may be unacknowledged, when to resend, how many passes make a stall, `expected_keys` and `max_silence`. They aren't saved, so give them to `Source.recover` too.

## Slow links and lost messages
- **Probes.** If the oldest batch goes unacknowledged for `resend_after`, the source sends a small probe to ask what has arrived. Deliver it like any other message, and `message.is_probe()` tells it from a real batch. Batches are only sent again once the destination has shown that one is missing. So on a link that keeps messages in order and loses none, a destination that queues them never gets a batch twice, however large or slow it is.
- **The wait** doubles with each probe, up to 64 times `resend_after`, and is short again once the link proves quick or a loss is made good. Newer batches don't put it off. The handover and the abort are always repeated every `resend_after`.
- **A loss or a swap** costs at most a wait and a few windows, since the destination drops whatever comes out of turn. So frequent ones leave less of the link for the copying, most of all where the delay is long, and your writers may then outrun it.
- **A destination that doesn't queue** also drops what arrives while it's storing. The source then sends fewer batches at once, down to one, so the move goes about as fast as with a `window` of 1, or faster. In one test, that's 41 s against 16 s with a queue.
- **If probes overtake batches,** as they may with a connection for each message, a slow batch is taken for lost at first. A few windows are wasted while the wait grows to fit, which can draw out a freeze.

On a link that loses nothing, sending again doesn't keep a move from ending, so long as a full window gets across and is stored within 30 times `resend_after`. That's so for rows of any size, and whether or not the destination queues messages. By default it means about 4 MB in 30 s, or more if you have larger rows. For a slower link, raise `resend_after` or shrink the window or the batches. A freeze still needs a `time` in which the remainder can cross, and `max_silence` can still call the move off.

## Throttling the writers
If clients write faster than the link carries, the passes never shrink. A throttle holds them to a share of the copy's speed:
```stet
// Once the move stalls, writers get half of the copy's speed, but at least 10,000 bytes a second.
source.set_throttle(Throttle { share: 50, floor: 10_000, starts: :on_stall })
```
A throttled write gets `:hold`, as in a freeze, and a `:wait` ends by the time that it can be served. Reads are never throttled.
- **`speed()`** is the bytes of keys and values in this pass's acknowledged batches, for each second since its first scan or read was handed out. It's there with or without a throttle, once a batch has been acknowledged. A later pass that begins within the budget is too small to judge by, and leaves it alone.
- **`limit()`** is that share of the speed, or the floor if that's more. There's none unless a throttle is on and there's a speed.
- **Starting and stopping.** A throttle starts `:at_once`, or `:on_stall`, which is the first time that a step is handed out with the trend `stalled`. A first pass only stalls if you've set `expected_keys`. The throttle then stays on while the stage is `copying`. Giving the same one again changes nothing, a different one starts afresh, and `none` removes it. It isn't saved, so give it again after `Source.recover`.
- **What a write costs.** Writes share an allowance, which starts full, grows at the limit and holds a tenth of a second's worth. While it's below zero, they're all held. Otherwise a write of any size is served, and costs its key's length plus its value's size.
- **What it gets back.** Rewriting a hot key adds nothing to copy, so when a write ends, it gets back the size at which its key was already waiting, up to its cost. A key that the first pass has yet to cover gets nothing back. A refused write gets all of its cost back.

With a low enough floor and a low enough share, a throttled move ends however fast clients try to write, except for two kinds of client, which get past even the lowest throttle:
- **Those whose writes are all refused.** Each gets its whole cost back, but counts toward the remainder while it's in progress. Enough of them at once keep a freeze from beginning, and the trend needn't say so.
- **Those whose small writes fail on large rows.** Each costs the size that you reported, but has the whole row copied again. They can also make a batch far larger than `batch_bytes`, even outside a freeze. Use `end_refused_write` wherever you're sure that nothing changed.

A throttle has other limits too:
- A floor that's too high for the link or the budget can keep a move from ending.
- So can a share that's too high, whatever the floor. That happens if the share is near 100, or if writes take longer than a round trip to the destination, since those in progress count toward the remainder. If the trend stays `stalled`, lower the share.
- One large write holds up the others until it's paid for, which takes at most its cost divided by the floor.
- An outage lowers the speed, and so the limit, for the rest of its pass.

## Calling off a move whose destination is silent
By default the source waits for its destination forever. Set `max_silence`, to any time above zero, and it aborts the move by itself:
```stet
var source = Source.start(plan, budget, Settings { max_silence: 2m })

// After a call of `next` or `begin_write`:
if source.has_called_off() { Log.line("the destination went silent, so the move was called off") }
```
- **A silence** begins when a message is handed out to be sent, unless one is under way, so sending again doesn't restart it. An acknowledgment of something new ends it, and begins another if other messages that were sent are still unanswered. A repeated acknowledgment does neither. Your own scans, reads and writes can take as long as they like.
- **Once it has lasted `max_silence`,** the next call of `next` or `begin_write` calls the move off, just as if you had called `abort()` first. A `:wait` ends by then. An acknowledgment that you report before that call still counts, however late it is, so report any that have arrived first.
- **Afterward,** keep calling `next`. As with any abort, the move is only `:done` once the destination is back and has erased its copy.
- **`has_called_off()`** says whether the source aborted the move, and not you. A crash forgets that, and any silence.

Leave it plenty of room:
- **Resending slows down during a silence, so an outage that's shorter than the setting can be enough.** With a setting of 10 s, a probe goes out after 1, 3 and 7 s, and a destination that's back after 8 s hears nothing in time. The wait can grow to 64 times `resend_after`, and may stay long for a while after an outage, when one lost batch can be enough. So allow for the outage, that wait and two round trips, one for the probe and one for the batch.
- **The promise that sending again never keeps a move from ending doesn't stop this setting from calling it off,** since a repeated acknowledgment doesn't end a silence, even as a probe's answer. On the slowest link that the promise covers, a window takes 30 times `resend_after`, and its acknowledgment may take as long to come back. There, **set `max_silence` to at least 65 times `resend_after`,** or 65 s by default. If your batches are hardly larger than a probe, or probes can overtake them, make that 200 times. If acknowledgments take even longer to come back, add the difference.
- From `handing_over` on, a move can't be called off. If the destination dies then, requests are still held until it's back.

## Crashes
Each side has one small record, which `bytes.encode` writes, as it does a `Message` and an `Ack`. After a crash, pass the last record that's durable to `Source.recover` or `Destination.recover`, or call `start` again if there's none. Do that before you serve the range. The destination carries on where it was. A source that was still copying starts the copy over, since nothing is saved for each write.

## Your part
- Send every write to the range through `begin_write`, with its value's real size, and call `end_write` once it's durable and reads can see it, or has failed for good. If it certainly changed nothing, as when a compare-and-set fails, call `end_refused_write` instead, so that its key isn't copied again.
- Let writes from before `Source.start` end before you first call `next`. Before you recover from a crash, make sure that no earlier write, save or update can still land, as one might if your store is another process. A write that lands unreported may be lost.
- A scan or a read may take its time and race with writes, but has to see every write that ended before it was handed out.
- Tell `scanned` whether the scan stopped early or ran to the end of its range. If you say `has_more: false` too soon, the rest isn't copied. If you only say it of an empty scan, rows that keep being appended keep the first pass going.
- Report a save or an update only once it's durable. If one fails, do it again. If a read or a scan fails, do that again too.
- If several tasks use one side, keep it behind a lock. Jobs, writes and updates can run outside the lock. A message that arrives during an update is dropped and sent again, so to save time and bandwidth, queue it until you've called `stored`.
- Carry each `Message` and `Ack` whole, as `bytes.encode` does, since a lost batch is only found by their stamps. Run the same version of this package on both sides. Records that an earlier version saved still open.
- Give every move a new id, and let one be `:done` before you move the same keys again.
- The package never deletes the source's data. You can once the move is `:done` and `moved`, and the reads that it was serving have ended. Keep both records for as long as you route by them.

## What's proved, and what's tested
The proofs say what can't go wrong, and not that a move ever ends. They assume that you do your part, that messages arrive undamaged if they arrive at all, and that neither side loses what it has made durable. They believe the sizes that you report, and say nothing of a call that panics.

These are proved of the real Source and Destination, for every key and every order of writes, jobs, throttles, aborts (yours or the source's own), crashes, and lost, late or repeated messages, with any traffic from other moves mixed in. src/world.stet spells them out.
- When the destination serves, the source serves nothing and has no write in progress.
- At handover the destination holds exactly the source's data, including deletions, whatever it held before. Whichever side serves a key has its latest value.
- When a freeze begins, the remainder fits the budget that you last gave. It counts every key whose value the destination lacks, at no less than the size that you reported for that value.
- Once the source redirects a read or a write, the destination serves it.
- Once the stage is `aborted`, the destination's copy is erased. From `aborted` or `moved` on, no late message makes it store anything.
- A move is only `:done` once its outcome is confirmed and saved.

These are proved of each throttle that you give, for every order of calls and whatever the destination does, on a clock that never goes back. src/ledger.stet spells them out.
- After serving a write, it holds the others no longer than that write's cost divided by the floor. It keeps no queue, so one client can wait forever if others keep asking first. To avoid that, ask about writes in the order they came.
- Over any stretch of time, its charges, less what it gives back, are at most what the limit allowed, plus a full allowance and one write.

These are proved of `max_silence`, on the same terms. src/watch.stet spells them out.
- If each batch's acknowledgment is reported less than that time after it was first sent, the source never calls the move off, however long your scans, reads and writes take. Without the setting, it never does.
- `next` and `begin_write` call a move off exactly when it's `copying` and a silence has lasted that long, and `has_called_off()` is true from then until a crash. No wait lasts past the moment when the move would be called off.

These are proved of each call:
- A freeze begins only when every batch has been acknowledged.
- The remainder is the total of the changed keys and the writes in progress. Rows that the first pass has yet to reach don't count as changed.
- A write counts for its key's length plus the size that you reported. When it ends, its key waits to be copied at that size, or at a larger one that it already had, unless a scan has yet to reach it. A refused write leaves nothing to copy.
- After a read is reported, a freeze only goes on if all that it has read, counting each key once, is within the bytes of the budget that it began under.
- Requests are answered as the table above says, and get `:outside` exactly when their key isn't in the range.
- A freeze holds a write only within the budget's time. The handover that follows holds both reads and writes until the destination confirms it, with no time limit.
- No more batches are unacknowledged than `window` allows, and the destination never stores a probe.
- Freezes that were given up make no difference to whether the trend is `stalled`, and after a step that leaves it so, any throttle is on. Which passes make a stall is only tested.
- A throttle that has started stays on until it's changed or the copying is over. Its limit is its share of the reported speed, or its floor if that's more.
- A throttle holds a write exactly when the allowance is below zero, and no wait then lasts past the moment when it's back at zero.
- A write's cost, and the size of any refund, are as "Throttling the writers" says. That refunds go to just the writes that were charged is only tested.
- Abort is refused exactly when ownership has passed, and otherwise ends any freeze. An abort or a handover only outlasts a crash once its record is durable. Before that, the source recovers as `copying`, so a move that you aborted goes ahead unless you abort it again.
- The destination is never told to change a key outside the range.
- A report that was asked for and has the right shape is accepted. A call that fails changes nothing.
- A message or an acknowledgment from another move changes nothing, and isn't answered.

The rest is only tested:
- That a move ends once losses and crashes stop, under writes that are slower than the copying, or under a throttle.
- That no call panics.
- That the remainder counts nothing extra, that a freeze isn't given up while its reads still fit, and the pause between freezes.
- The speed, the rest of the trend, that a throttle which waits for a stall doesn't start sooner, and that the allowance starts full and keeps its bytes when the limit changes.
- That calling a move off does just what `abort()` would have, and silences whose times are reported out of order.
- Resending and what it costs, how large `max_silence` has to be, the other times in `:wait`, batch sizes, the encoding of messages and records, and the demo.

tests/simulation.tests runs whole moves with racing and failing writes, crashes and a hostile network, moves a range again after an abort, and compares the speed, the throttle and calling off with plain models. tests/steady.tests runs them under writes that never stop, tests/outrun.tests under writes that need a throttle, tests/slow_link.tests over slow links, tests/large_batches.tests with rows of any size, tests/lossy_link.tests with losses and swaps, tests/busy_destination.tests with a destination that doesn't queue, tests/freeze.tests with freezes that read too much, and tests/silence.tests with a silent destination. test/large.stet moves a million keys, with and without a throttle and `max_silence`.
