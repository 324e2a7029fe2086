// The machine that receives a move: a destination and its store.

import shardmove { Ack, Destination, Message }
import /demo/store { Store }

pub data Peer {
  destination: Destination,
  store: Store = Store(),
  // How long an update takes, and whether messages wait until it's over.
  store_time: Duration = 0s,
  queues_messages: Bool = true,
  // When the update that's being stored will be durable.
  stored_at: MonotonicTime? = none,
}

pub fn Peer.takes_messages(self) -> Bool { @stored_at is none or not @queues_messages }

// Returns the answer, if there's one at once. Expects nothing to be dropped without cause.
pub fn Peer.receive(
  edit self,
  take message: Message,
  is_in_order: Bool,
  now: MonotonicTime,
) -> Ack? {
  match @destination.receive(message) {
    :store(update) => {
      @store.apply(update.batch)
      @stored_at = now + @store_time
    }
    :send(ack) => return ack
    :drop(:too_early) if not is_in_order => {}
    :drop(reason) => expect not @queues_messages and reason is :busy | :too_early
  }

  none
}

// Returns the update's acknowledgment, if it has just become durable.
pub fn Peer.finish_update(edit self, now: MonotonicTime) -> Ack? {
  if (try @stored_at) > now { return none }
  @stored_at = none
  @destination.stored()
}
