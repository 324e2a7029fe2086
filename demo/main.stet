// Moves the keys from "user/" to a new machine while clients keep changing them. Both machines are
// in this one process, and each turn of the loop stands for a millisecond.

import bytes
import random
import shardmove { Ack, Budget, Destination, Key, Message, Plan, Range, Settings, Source, Value }
import ./store { Store }

const plan = Plan { id: 1, range: Range { start: "user/".bytes, end: "user0".bytes } }
const user_count = 5000

// After a crash, decode `saved` and pass it to `recover`.
type OldMachine { source: Source, store: Store, saved: List<u8> = [] }
type NewMachine { destination: Destination, store: Store, saved: List<u8> = [] }

// Does one step of the source's work. Returns false once the move is over.
fn OldMachine.work(edit self, edit peer: NewMachine, now: MonotonicTime) -> Bool {
  match @source.next(now) {
    :save(record) => {
      @saved = bytes.encode(record)
      @source.saved()
    }
    :scan(scan) => {
      (rows, has_more) = @store.scan(scan)
      @source.scanned(rows, has_more)
    }
    :read(keys) => @source.copied(keys.map(key => @store.get(key)))
    :send(message) => if peer.receive(message) is some(ack) { @source.receive(ack, now) }
    :wait(_) => {}
    :done => return false
  }

  true
}

fn NewMachine.receive(edit self, take message: Message) -> Ack? {
  match @destination.receive(message) {
    :store(update) => {
      @store.apply(update.batch)
      @saved = bytes.encode(update.record)
      @destination.stored()
    }
    :send(ack) => ack
    :drop(_) => none
  }
}

data Write { key: Key, value: Value? }
type Outcome = served | held | redirected

// A client's write, which goes to the old machine first.
fn submit(write: Write, edit from: OldMachine, edit to: NewMachine, now: MonotonicTime) -> Outcome {
  match from.source.begin_write(write.key, write.value?.size else 0, now) {
    :serve(ticket) => {
      from.store.set(write.key, write.value)
      from.source.end_write(ticket)
    }
    :outside => from.store.set(write.key, write.value)
    :hold => return :held
    :redirect => {
      if to.destination.route(write.key) is not :serve { return :held }
      to.store.set(write.key, write.value)
      return :redirected
    }
  }

  :served
}

fn user_key(number: Int) -> Key { "user/{number.zero_pad(4)}".bytes }

// One write in five is a deletion.
fn random_write(edit rng: random.Rng) -> Write {
  key = user_key(rng.below(user_count))
  Write { key, value: if rng.below(5) == 0 { none } else { rng.bytes(20) } }
}

fn status(source: Source) -> Text {
  if source.is_frozen() { return "frozen" }
  if source.stage() is :copying { "copying, trend {source.trend()}" } else { "{source.stage()}" }
}

fn main() {
  var store = Store()
  for number in 0..user_count { store.set(user_key(number), "new user".bytes) }

  // What a single machine would hold after the same writes.
  var expected = copy store

  budget = Budget { keys: 50, bytes: 64_000, time: 50ms }
  var from = OldMachine { source: Source.start(plan, budget, Settings { batch_keys: 100 }), store }
  var to = NewMachine { destination: Destination.start(plan), store: Store() }

  start = Clock.monotonic()
  var now = start
  var rng = random.new(1)
  var writes = List<Write>()
  var outcomes = List<Outcome>()
  var shown = ""
  while from.work(edit to, now) {
    if status(from.source) != shown {
      shown = status(from.source)
      Console.print("{now - start}: {shown}, {from.source.remainder().keys} changed keys waiting")
    }

    // The writes that were held last time are tried again, in order.
    for _ in 0..25 { writes.push(random_write(edit rng)) }
    for write in take replace(edit writes, []) {
      outcome = submit(write, edit from, edit to, now)
      if outcome is :held { writes.push(write) } else { expected.set(write.key, write.value) }
      outcomes.push(outcome)
    }

    now += 1ms
  }

  served = outcomes.count(outcome => outcome is :served)
  redirected = outcomes.count(outcome => outcome is :redirected)
  Console.print("{served} writes were served during the move, and {redirected} were redirected")

  rows = to.store.rows_in(plan.range)
  verdict = if rows == expected.rows_in(plan.range) { "as expected" } else { "NOT as expected" }
  Console.print("the new machine has {rows.size} keys, {verdict}")
}
