// Moves a million keys while a tenth as many writes as copies keep arriving, and checks the result.
// It does that without a throttle, and then with one and a `max_silence`.

import random
import shardmove {
  Budget, Change, Destination, Key, Plan, Range, Row, Scan, Settings, Source, Throttle, Value,
}

const key_count = 1_000_000

// A store's keys are the numbers below key_count, and this has the value of each.
type Store = List<Value?>

fn key_of(number: Int) -> Key { copy u32(number).be_bytes()[..] }

fn number_of(key: Key) -> Int { key.be32(0) else panic("a key has four bytes") }

fn scan_rows(store: Store, scan: Scan) -> List<Row> {
  var rows = List<Row>()
  first = if scan.range.start.is_empty() { 0 } else { number_of(scan.range.start) + 1 }
  for number in first..key_count {
    if rows.size == scan.max_keys { break }
    if store[number] is some(value) { rows.push(Row { key: key_of(number), value }) }
  }

  rows
}

// The destination starts empty and the source never restarts, so there's nothing to erase.
fn apply(edit store: Store, take changes: List<Change>) {
  for change in take changes { store[number_of(change.key)] = change.value }
}

// Returns whether everything arrived.
fn move(throttle: Throttle?, settings: Settings) -> Bool {
  var rng = random.new(1), writes = 0
  var from: Store = List.filled_by(key_count, _ => some(rng.bytes(100)))
  var to: Store = List.filled_by(key_count, _ => none)

  plan = Plan { id: 1, range: Range { start: [] } }
  var source = Source.start(plan, Budget { keys: 200, bytes: 100_000, time: 1m }, settings)
  var destination = Destination.start(plan)
  source.set_throttle(throttle)

  start = Clock.monotonic()
  loop {
    now = Clock.monotonic()
    match source.next(now) {
      :save(_) => source.saved()
      :scan(scan) => {
        rows = scan_rows(from, scan)
        source.scanned(rows, has_more: rows.size == scan.max_keys)
      }
      :read(keys) => source.copied(keys.map(key => from[number_of(key)]))
      :send(message) => {
        :store(update) = destination.receive(message) else panic("nothing is lost or repeated here")
        apply(edit to, update.batch.changes)
        source.receive(destination.stored(), now)
      }
      :wait(_) => panic("there's never anything to wait for here")
      :done => break
    }

    for _ in 0..50 {
      number = rng.below(key_count)
      :serve(ticket) = source.begin_write(key_of(number), 100, now) else break
      from[number] = if rng.chance(0.2) { none } else { rng.bytes(100) }
      source.end_write(ticket)
      writes += 1
    }
  }

  Console.print("moved {key_count} keys under {writes} writes in {Clock.monotonic() - start}")
  source.stage() is :moved and to == from
}

fn main() -> u8 {
  throttle = Throttle { share: 5, floor: 1000, starts: :at_once }

  // Each message is answered at the time that it was sent, so even the shortest setting is enough.
  if move(none, Settings {}) and move(throttle, Settings { max_silence: 1us }) { 0 } else { 1 }
}
