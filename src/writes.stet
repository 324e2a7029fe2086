// The writes that the source has let through, and that haven't ended yet.

import ./backlog { Amount }
import ./keys { Key }

// Stands for one write that's in progress.
pub type Ticket { move_id: Int, attempt: Int, number: Int }

pub data Write { key: Key, bytes: Int } where bytes >= 0

pub type OpenWrites { pub readonly writes: Map<Ticket, Write> = Map(), next_ticket: Ticket }
  claim every ticket, _ in @writes { ticket.number < @next_ticket.number }

// The id and the attempt keep another source's tickets from being mistaken for these.
pub fn OpenWrites.new(move_id: Int, attempt: Int) -> OpenWrites {
  OpenWrites { next_ticket: Ticket { move_id, attempt, number: 1 } }
}

pub spec fn OpenWrites.has_key(self, key: Key) -> Bool {
  any _, write in @writes { write.key == key }
}

pub fn OpenWrites.begin(edit self, take write: Write) -> Ticket {
  claim every key: Key {
    @has_key(key) == (key == (old write).key or (old self).has_key(key))
  }

  claim not (old @writes).has(result) and @writes.get(result) == old write
  claim every other: Ticket {
    other == result or @writes.get(other) == (old @writes).get(other)
  }

  ticket = copy @next_ticket
  @next_ticket.number += 1
  @writes.put(ticket, write)
  ticket
}

pub fn OpenWrites.end(edit self, ticket: Ticket) -> Write? {
  claim every key: Key {
    (old self).has_key(key) == (@has_key(key) or (result is some(write) and write.key == key))
  }

  claim result == (old @writes).get(ticket) and not @writes.has(ticket)
  claim every other: Ticket {
    other == ticket or @writes.get(other) == (old @writes).get(other)
  }

  @writes.swap_remove(ticket)
}

pub fn OpenWrites.is_empty(self) -> Bool { @writes.is_empty() }

pub fn OpenWrites.amount(self) -> Amount {
  claim result.keys == @writes.size
  claim result.bytes == @writes.values().sum(write => write.bytes)

  var bytes: i128 = 0
  for _, write in @writes { bytes += write.bytes }
  Amount { keys: @writes.size, bytes }
}
