// A plain model of when a move is called off, for tests/simulation.tests to compare a source with.
// It's told of every tick of the clock, and keeps every position that has been sent.

import shardmove { Position }

pub data SilenceModel {
  // Each message that has been sent since the last crash, and whether it has been answered.
  is_answered: Map<Position, Bool> = Map(),
  // How long the silence that's under way has lasted.
  silence: Duration? = none,
  has_called_off: Bool = false,
}

pub fn SilenceModel.pass(edit self, time: Duration) {
  @silence = @silence.map(so_far => so_far + time)
}

pub fn SilenceModel.send(edit self, position: Position) {
  if not @is_answered.has(position) { @is_answered[position] = false }
  if @silence is none { @silence = 0s }
}

pub fn SilenceModel.acknowledge(edit self, through: Position) {
  if @is_answered.get(through) != false { return }
  for position in @is_answered.keys() {
    if position.number <= through.number { @is_answered[position] = true }
  }

  @silence = if @is_answered.values().has(false) { 0s } else { none }
}

// Notes a request for a step or a write while the source is copying.
pub fn SilenceModel.request(edit self, max_silence: Duration?) {
  if @silence is some(so_far) and max_silence is some(most) and so_far >= most {
    @has_called_off = true
  }
}
