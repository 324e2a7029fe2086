# shardmove
This package moves a range of keyed data from one machine to another while people are still writing to it. The two machines never accept writes for the same key at once, and no write is lost, even if either side crashes or the network loses, repeats or reorders messages.

It does no input or output. A `Source` runs beside the old owner of the data, and a `Destination` beside the new one. You tell them about writes, messages and the time. They tell you what to read, send and save, and whether to serve, hold or redirect each request. Keys and values are bytes.

## How a move works
1. The source copies the range in **passes**. The first pass scans every row, and each later one copies the keys that changed meanwhile. Rows travel in **batches**. The destination stores each one in an **update**, and then acknowledges it. The **window** is how many batches may be unacknowledged at once.
2. The **remainder** is what a pass leaves to copy: the keys that changed since they were copied, and the writes in progress.
3. Once the remainder fits the keys and bytes of your **budget**, a **freeze** holds new writes while the rest is copied. If that takes more than the budget's time, writes resume and the source tries again later.
4. The **handover** then passes ownership to the destination, and the source redirects requests there. Until the handover, you can abort.

## Running a move
In a Stet project, run `stet add DIR local/shardmove`, where DIR is this folder. Save this program as move.stet, and run it with `stet run move.stet`.
```stet
import local/shardmove { Budget, Destination, Key, Plan, Range, Row, Source, Value }

fn main() {
  var old_rows = Map<Key, Value>(), new_rows = Map<Key, Value>()
  for name in ["ann", "bo"] { old_rows[name.bytes] = "hello".bytes }

  plan = Plan { id: 1, range: Range { start: "a".bytes, end: "n".bytes } }
  var source = Source.start(plan, Budget { keys: 100, bytes: 64_000, time: 200ms })
  var destination = Destination.start(plan)

  loop {
    now = Clock.monotonic()
    match source.next(now) {
      :save(_record) => source.saved()  // Make the record durable first.
      :scan(scan) => {
        keys = old_rows.keys().filter(key => scan.range.has(key)).sorted()
        rows = keys.first_items(scan.max_keys).map(key => Row { key, value: old_rows[key] })
        source.scanned(rows, has_more: rows.size < keys.size)
      }
      :read(keys) => source.copied(keys.map(key => old_rows.get(key)))
      :send(message) => match destination.receive(message) {
        :store(update) => {
          if update.batch.erase is some(span) { new_rows.retain((key, _) => not span.has(key)) }
          for change in update.batch.changes {
            match change.value {
              some(value) => new_rows[change.key] = value
              none => new_rows.swap_remove(change.key)
            }
          }

          // Make the data durable first, and then update.record.
          source.receive(destination.stored(), now)
        }
        :send(ack) => source.receive(ack, now)
        :drop(_reason) => {}
      }
      :wait(_until) => {}  // Sleep until then, or until something else happens.
      :done => break
    }

    // Meanwhile, a client deletes a key. The other answers are :hold, :redirect and :outside.
    key: Key = "bo".bytes
    if source.begin_write(key, 0, now) is :serve(ticket) {
      old_rows.swap_remove(key)
      source.end_write(ticket)
    }
  }

  Console.print("{source.stage()}, with {new_rows.size} key")  // moved, with 1 key
}
```
demo/main.stet is a fuller program to start from, with an ordered store, saved records, and writes that are held and redirected. Run it with `stet run demo/main.stet`.

## Your part
The package can only keep its promises if you do these things.
- **Report every write to the range.** Call `begin_write` with the value's real size. Call `end_write` once the write is durable and reads can see it, or has failed for good. If it certainly changed nothing, as when a compare-and-set fails, call `end_refused_write` instead, so that its key isn't copied again.
- **Let nothing land unreported,** or it may be lost. Writes from before `Source.start` have to end before you first call `next`. Before you recover from a crash, make sure that no earlier write, save or update can still land.
- **Read fresh data.** A scan or a read may take its time and race with writes, but it has to see every write that ended before it was handed out.
- **Tell `scanned` whether the scan reached the end of its range.** If you say `has_more: false` too soon, the rest isn't copied. If you wait for an empty scan, appended rows can keep the first pass going.
- **Report a save or an update only once it's durable.** If a save, an update, a scan or a read fails, do it again.
- **Recover before you serve the range.** Each side saves one small record. After a crash, pass the last durable one to `Source.recover` or `Destination.recover`, or call `start` if none was ever saved. Give the budget, the settings and any throttle again, since they aren't saved. The destination carries on where it was, and a source that was copying starts the copy over.
- **Carry each `Message` and `Ack` whole and undamaged.** `bytes.encode` writes them, and the records too. Run the same version of this package on both sides. Records from earlier versions still open.
- **Keep each side behind a lock if several tasks use it.** The reading and writing can run outside the lock. If you can, queue messages until you've called `stored`, since one that arrives during an update is dropped and sent again.
- **Give every move a new id,** and let one be `:done` before you move the same keys again.
- **Delete the source's data yourself,** once the move is `:done` and `moved` and the reads that it was serving have ended. Keep both records for as long as you route by them.

## Answering requests
Ask `source.begin_write(key, value_size, now)`, `source.route_read(key)` or `destination.route(key)`. A key that isn't in the range gets `:outside`. Keep a held request, and ask again after the next step.

| While the move is | Reads at the source | Writes at the source | At the destination |
|-|-|-|-|
| `copying` | serve | serve, unless a throttle holds them | redirect |
| `copying`, and `is_frozen()` | serve | hold | redirect |
| `handing_over` | hold | hold | redirect, then hold, then serve |
| `moved` | redirect | redirect | serve |
| `aborting` or `aborted` | serve | serve | redirect |

## Steering a move
- **`set_budget`** changes what `remainder()` has to fit. A changed key counts for its length plus the largest size that you reported since it was last read.
- **`trend()`** is `unknown`, `converging`, `stalled` or `freezes_expire`. It's `stalled` whenever the passes have stopped shrinking, and then a throttle can help. Otherwise `freezes_expire` means that freezes keep being given up. For either, you can change the budget or abort.
- **`abort()`** makes the source serve again at once, and has the destination erase its copy. Keep calling `next` until it's `:done`. From `handing_over` on, it fails with `:ownership_passed`.
- **`Settings`** is the last argument of `Source.start`, and src/settings.stet describes each field. Set `expected_keys` to about how many keys the range holds, and an unfinished first pass is `stalled` once it has scanned more than `patience` times that many rows.

### Throttling the writers
If clients write faster than the link carries, a throttle holds them to a share of the copy's speed.
```stet
// Once the move stalls, writers get half of the copy's speed, but at least 10,000 bytes a second.
source.set_throttle(Throttle { share: 50, floor: 10_000, starts: :on_stall })
```
A throttled write gets `:hold`, and a `:wait` ends by the time that it can be served. Reads are never throttled.
- **`speed()`** is the bytes of keys and values in this pass's acknowledged batches, for each second since its first scan or read was handed out. It needs no throttle, but there's none until a batch has been acknowledged.
- **`limit()`** is the share of that speed, or the floor if that's more. There's none unless a throttle is on and there's a speed.
- **A throttle starts** `:at_once`, or `:on_stall`, which is the first step that leaves the trend `stalled`. It stays on while the stage is `copying`. Giving the same one again changes nothing, a different one starts afresh, and `none` removes it.
- **Writes share an allowance,** which starts full, grows at the limit and holds a tenth of a second's worth. While it's below zero, they're all held. Otherwise a write of any size is served, and costs its key's length plus its value's size.
- **A write gets a refund when it ends,** of the size at which its key was already waiting, up to its cost. It gets none if the first pass has yet to cover its key. A refused write gets all of its cost back.

### Lost messages
If the oldest batch goes unacknowledged for `resend_after`, the source sends a small **probe** to ask what has arrived. Deliver it like any other message (`is_probe()` tells it apart). A batch is only sent again once the destination has shown that it's missing. So if the link keeps messages in order and loses none, a destination that queues them never gets a batch twice.

The wait doubles with each probe, up to 64 times `resend_after`, and is short again once the link proves quick or a loss is made good. The handover and the abort are simply repeated every `resend_after`.

### Calling off a move whose destination is silent
By default the source waits for its destination forever. With `Settings { max_silence: 2m }`, it aborts the move after two minutes of silence, and `has_called_off()` is then true.

A **silence** begins when a message is handed out to be sent, unless one is under way. An acknowledgment of something new ends it, and begins another if other messages that were sent are still unanswered. Your own scans, reads and writes can take as long as they like.

Once a silence has lasted `max_silence`, the next call of `next` or `begin_write` acts as if you had called `abort()` first. A `:wait` ends by then. An acknowledgment that you report before that call still counts, however late it is.

## Limits
### Lost machines and mistakes
- Starting a move twice under one id, or losing the source's record, can end as `moved` with a stale value and no failure.
- A destination that's replaced by an empty one never catches up. During the copying, abort the move. During the handover, the range stays held.
- If the destination dies during the handover, reads and writes are held until it's back. Neither `abort()` nor `max_silence` helps then.
- An abort erases the destination's own rows in the range, even if nothing was copied. The copy erases them too.
- An abort or a handover only outlasts a crash once its record is durable. Before that, the source recovers as `copying`, so a move that you aborted goes ahead unless you abort it again.

### Passes and freezes
- If rows are added ahead of the scan faster than it copies them, the first pass never ends. The trend only says so if you've set `expected_keys`.
- A write that timed out or was overwritten can leave a far larger value to copy than you reported. Its batch can then far exceed `batch_bytes`, and a freeze can begin that doesn't really fit. That freeze holds writes until `copied` takes what it has read over the budget's `bytes`. Those values are still copied.

### The throttle
With a low enough floor and share, a throttled move ends however fast clients try to write, except in the first two cases here.
- Refused writes cost nothing in the end, but count toward the remainder while they're in progress. Enough of them at once keep a freeze from beginning, and the trend needn't say so.
- Small writes that fail on large rows cost only the size that you reported, but have the whole row copied again. Use `end_refused_write` wherever you're sure that nothing changed.
- A floor that's too high for the link or the budget can keep a move from ending. So can a share near 100, or a lower one if writes take longer than a round trip to the destination. If the trend stays `stalled`, lower the share.
- One large write holds up the others until it's paid for.
- One slow, large write can start a throttle that holds nearly everyone else until it ends.
- There's no queue, so one client can wait forever if others keep asking first. Ask about writes in the order they came.
- An outage lowers the speed, and so the limit, for the rest of its pass.

### Slow and lossy links
On a link that loses nothing, sending again doesn't keep a move from ending, so long as a full window gets across and is stored within 30 times `resend_after`. By default that's about 4 MB in 30 s, or more with larger rows. For a slower link, raise `resend_after`, or shrink the window or the batches. A freeze still needs enough `time` for the remainder to cross.
- A lost or swapped message costs at most a wait and a few windows. Frequent ones leave less of the link for the copying, most of all where the delay is long, and your writers may then outrun it.
- A probe or its answer can be lost too. If a fifth of all messages and acknowledgments are, a move can take over ten times as long.
- If the destination doesn't queue messages, the source sends fewer batches at once, down to one. The move then goes about as fast as with a window of 1, or faster.
- If probes overtake batches, as they may with a connection for each message, a slow batch is taken for lost at first. That wastes a few windows, and can draw out a freeze.

### `max_silence`
- An outage that's shorter than the setting can call a move off. With 10 s, probes go out after 1, 3 and 7 s, so a destination that's back after 8 s hears nothing in time. The wait may stay long after an outage, when one lost batch can be enough. Allow for the outage, the longest wait and two round trips.
- A slow link can call a move off too. If a window takes 30 times `resend_after`, and its acknowledgment as long again, **set `max_silence` to at least 65 times `resend_after`.** Make that 200 times if your batches are hardly larger than a probe, or probes can overtake them. If acknowledgments take even longer, add the difference.

## What's proved
The proofs say what can't go wrong, and not that a move ever ends. They assume that you do your part, that messages arrive undamaged if they arrive at all, and that neither side loses what it has made durable. They believe the sizes that you report, and say nothing of a call that panics.

src/world.stet proves these of the real Source and Destination, for every key and every order of calls, crashes, and lost, late or repeated messages, with other moves' traffic mixed in.
- When the destination serves, the source serves nothing and has no write in progress.
- At handover the destination holds exactly the source's data, including deletions, whatever it held before. Whichever side serves a key has its latest value.
- When a freeze begins, the remainder fits the budget that you last gave. It counts every key whose value the destination lacks, at no less than the size that you reported for that value.
- Once the source redirects a read or a write, the destination serves it.
- Once the stage is `aborted`, the destination's copy is erased. From `aborted` or `moved` on, no late message makes it store anything.
- A move is only `:done` once its outcome is confirmed and saved.

src/ledger.stet and src/watch.stet prove these for every order of calls, whatever the destination does, on a clock that never goes back.
- After serving a write, a throttle holds the others no longer than that write's cost divided by the floor.
- Over any stretch of time, each throttle's charges, less its refunds, are at most what the limit allowed, plus a full allowance and one write.
- The source never calls a move off without `max_silence`, or if each batch's acknowledgment is reported less than that time after it was first sent.
- `next` and `begin_write` call a move off exactly when it's `copying` and a silence has lasted that long, and `has_called_off()` is true from then until a crash. No wait lasts past that moment.

These are proved of each call.
- Requests are answered as the table above says, and get `:outside` exactly when their key isn't in the range.
- The remainder is the total of the changed keys and the writes in progress. It leaves out rows that the first pass has yet to reach.
- A write counts for its key's length plus the size that you reported. Its key then waits at that size, or at a larger one that it already had, unless a scan has yet to reach it. A refused write leaves nothing to copy.
- A freeze begins only when every batch has been acknowledged. It holds a write only within its budget's time, and only while all that it has read, counting each key once, is within that budget's bytes.
- Abort is refused exactly when ownership has passed, and otherwise ends any freeze. A source recovers in the stage that its record gives.
- No more batches are unacknowledged than the window allows.
- The destination never stores a probe, and is never told to change a key outside the range.
- Freezes that were given up make no difference to whether the trend is `stalled`, and after a step that leaves it so, any throttle is on.
- A throttle that has started stays on until it's changed or the copying is over. Its limit, a write's cost and the size of any refund are as given above.
- A throttle holds a write exactly when the allowance is below zero, and no wait then lasts past the moment when it's back at zero.
- A report that was asked for and has the right shape is accepted. A call that fails changes nothing.
- A message or an acknowledgment from another move changes nothing, and isn't answered.

## What's only tested
- A move ends once losses and crashes stop, if the writes are slower than the copying or are throttled.
- No call panics.
- The remainder counts nothing extra, a freeze isn't given up early, and writers get a rest after one that ran out of time.
- A throttle that waits for a stall doesn't start sooner, its allowance starts full and keeps its bytes when the limit changes, and refunds go to just the writes that were charged.
- Calling a move off does just what `abort()` would have, and silences are right when times are reported out of order.

So are the speed, which passes make a stall, the rest of the trend, resending and what it costs, how large `max_silence` has to be, the other times in `:wait`, batch sizes, the bytes of messages and records, and the demo.

## Working on the package
Start with src/source.stet and src/destination.stet. NOTES.md has the rules that must always hold, and the fine points that this page leaves out. A module's own tests are beside it. tests/ has a file for each topic, and those drive a move either call by call (helpers/by_hand.tests) or over a simulated link (helpers/whole_move.tests). tests/simulation.tests adds crashes, racing writes and a hostile network, and compares the source with plain models. test/large.stet moves a million keys.

To check a change, run `stet prove --thorough` and then `stet test --thorough --scripts`.
