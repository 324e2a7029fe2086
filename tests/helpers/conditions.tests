// Moves over any link on which sending again is promised not to keep a move from ending.

import shardmove { Budget, Settings, Source }
import ./clients { Writer }
import ./link { Link }
import ./whole_move { Move, full_plan, new_peer, rows_of, start }

// The drawn moves have batches of three rows, and a message with one of those fits `message_size`.
const batch_keys = 3
const value_size = 200
pub const message_size = 720

pub type Window = Int where 1 <= it <= 12
pub type Tenths = Int where 1 <= it <= 300
pub type Share = Int where 0 <= it <= 9

// A link on which a full window gets across and is stored within `tenths` of a second. The shares
// say how much of that goes on queueing, on the delay and on storing.
pub data Conditions {
  window: Window,
  tenths: Tenths,
  queueing: Share,
  delay: Share,
  storing: Share,
} where queueing + delay + storing > 0

fn Conditions.time_for(self, share: Share) -> Duration {
  100ms * @tenths * share / (@queueing + @delay + @storing)
}

pub fn Conditions.round_trip(self) -> Duration { 100ms * @tenths + @time_for(@delay) }

// A move of 30 windows, whose freeze has time for one more if the link is clear.
pub fn Conditions.move(self, max_silence: Duration? = none) -> Move {
  queueing = max(@time_for(@queueing), 1us)
  link = Link {
    bytes_per_second: (@window * message_size * 1_000_000).ceil_div(queueing.micros()),
    delay: @time_for(@delay),
  }

  keys = @window * batch_keys
  budget = Budget { keys, bytes: 1_000_000, time: @round_trip() + 1ms }
  source = Source.start(full_plan, budget, Settings { batch_keys, window: @window, max_silence })
  peer = new_peer(store_time: @time_for(@storing) / @window)
  Move { link, peer, source, source_data: rows_of(30 * keys, value_size) }
}

// In each round trip, it changes `load` tenths of a window.
pub fn Conditions.writer(self, load: Share) -> Writer {
  keys = @window * batch_keys
  interval = @round_trip() * 10 / (load * keys)
  Writer { rows: 30 * keys, value_size, target: :in_turn, interval, starts_at: start + interval }
}
