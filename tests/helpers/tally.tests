// What a move has cost its link and its clients.

import bytes
import shardmove { Message, Source }

pub data Tally {
  // All that has been sent, and the keys and values in it.
  sent_bytes: Int = 0,
  sent_data: Int = 0,
  // The times when each batch was sent, by its number, and how many of them were repeats.
  sent_at: Map<Int, List<Duration>> = Map(),
  copies: Int = 0,
  probes: Int = 0,
  // How long all the freezes have lasted, and the handover.
  freeze_time: Duration = 0s,
  handover_time: Duration = 0s,
}

// Returns whether the message is the first copy of a batch.
pub fn Tally.note_sent(edit self, message: Message, time: Duration) -> Bool {
  @sent_bytes += bytes.encode(message).size
  @sent_data += message.content.data_size()
  if message.is_probe() { @probes += 1 }
  if message.content is not :batch(_) or message.is_probe() { return false }

  edit times = @sent_at.get_or_insert(message.position.number, [])
  times.push(time)
  if times.size == 1 { return true }
  @copies += 1
  false
}

pub fn Tally.note_wait(edit self, source: Source, time: Duration) {
  if source.is_frozen() { @freeze_time += time }
  if source.stage() is :handing_over { @handover_time += time }
}
