// The clients that write to a range while it's being moved.

import random { Rng }
import shardmove { Key, Source, Ticket, Value }
import /demo/store { Store }

pub fn key_of(number: Int) -> Key { number.zero_pad(8).bytes }

// Where the writes land.
pub type Target =
  // On the first `rows` rows, at random or one after another.
  | scattered
  | in_turn
  // On new rows after those.
  | appended
  // Each of a crowd's clients keeps to one key, or they all share one.
  | own
  | hot

// Tries `per_interval` writes in each interval, evenly spread. They take no time, and it gives up
// on any that's held.
pub data Writer {
  rows: Int,
  value_size: Size,
  target: Target = :scattered,
  interval: Duration,
  per_interval: Int = 1,
  starts_at: MonotonicTime = MonotonicTime.distant_past(),
  tries: Int = 0,
}

fn Writer.due_at(self) -> MonotonicTime { @starts_at + @interval * @tries / @per_interval }

// Clients whose writes take time, and who each begin again as soon as they may.
pub data Crowd {
  rows: Int,
  value_size: Size,
  target: Target,
  write_time: Duration,
  // Those who aren't writing now, by their numbers.
  ready: Deque<Int> = Deque(),
  open: Deque<OpenWrite> = Deque(),
}

pub data OpenWrite { client: Int, key: Key, ticket: Ticket, ends_at: MonotonicTime }

pub data Clients {
  writers: List<Writer> = [],
  crowd: Crowd? = none,
  served: Int = 0,
  ended: Int = 0,
  rng: Rng = random.new(1),
}

// When they next have something to do by themselves.
pub fn Clients.due_at(self) -> MonotonicTime? {
  var times = @writers.map(writer => writer.due_at())
  if @crowd is some(crowd) and crowd.open.first() is some(write) { times.push(write.ends_at) }
  times.min()
}

pub fn Clients.are_writing(self) -> Bool { @crowd is some(crowd) and not crowd.open.is_empty() }

pub fn Clients.act(edit self, edit source: Source, edit store: Store, now: MonotonicTime) {
  for i in 0..@writers.size {
    if @writers[i].due_at() > now { continue }
    @writers[i].tries += 1

    writer = @writers[i]
    key = @choose_key(writer.target, writer.rows, writer.tries)
    ticket = @begin_write(edit source, key, writer.value_size, now) else continue
    store.set(key, @new_value(writer.value_size))
    source.end_write(ticket)
  }

  var crowd = @crowd.take() else return
  while crowd.open.first() is some(write) and write.ends_at <= now {
    store.set(write.key, @new_value(crowd.value_size))
    source.end_write(write.ticket)
    crowd.ready.push_back(write.client)
    _ = crowd.open.pop_front()
  }

  while crowd.ready.first() is some(client) {
    key = @choose_key(crowd.target, crowd.rows, client)
    ticket = @begin_write(edit source, key, crowd.value_size, now) else break
    crowd.open.push_back(OpenWrite { client, key, ticket, ends_at: now + crowd.write_time })
    _ = crowd.ready.pop_front()
  }

  @crowd = crowd
}

// `number` is that of a writer's try, or of a crowd's client.
fn Clients.choose_key(edit self, target: Target, rows: Int, number: Int) -> Key {
  key_of(match target {
    :scattered => @rng.below(rows)
    :in_turn => number % rows
    :appended => rows + @served
    :own => number
    :hot => 0
  })
}

fn Clients.begin_write(
  edit self,
  edit source: Source,
  key: Key,
  size: Size,
  now: MonotonicTime,
) -> Ticket? {
  :serve(ticket) = source.begin_write(key, size, now) else return none
  @served += 1
  ticket
}

// Each value differs from the others, as far as its size allows, so that a lost write shows.
fn Clients.new_value(edit self, size: Size) -> Value {
  @ended += 1
  var value: Value = copy u64(@ended).le_bytes()[..]
  value.grow_to(max(size, value.size), 0)
  value.truncate(size)
  value
}
