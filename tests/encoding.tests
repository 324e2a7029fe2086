// The bytes that users keep on their disks and send between their machines.

import bytes
import codec
import shardmove { Destination, DestinationRecord, Source, SourceRecord }
import ./helpers/by_hand { at, budget, plan, send_all }

fn from_hex(text: Str) -> List<u8> { codec.from_hex(text) else panic("that isn't hex") }

test "the source's first record keeps its bytes" {
  saved = from_hex("837712d97045ddc00fb982d85d0ef60182241ff461e04161828d64766b0100")
  record = bytes.try_decode<SourceRecord>(saved) else panic("it doesn't open")
  expect bytes.encode(record) == saved

  var source = Source.start(plan, budget)
  expect source.next(at(0s)) == :save(record)
}

test "so does the destination's" {
  saved = from_hex("837712d97045ddc0db8f82d85d0ef60182241ff461e04161828d64766b0101")
  record = bytes.try_decode<DestinationRecord>(saved) else panic("it doesn't open")
  expect bytes.encode(record) == saved

  var source = Source.start(plan, budget), destination = Destination.start(plan)
  batches = send_all(edit source, 0s)
  expect destination.receive(batches[0]) is :store(update) and update.record == record
}

test "so do the first batch and its acknowledgment" {
  var source = Source.start(plan, budget), destination = Destination.start(plan)
  batches = send_all(edit source, 0s)
  expect bytes.encode(batches[0])
    == from_hex("84c60d7c53d97045dd82b4168d640101c1f8c58294e163ec82241ff4614261004161a102")
      + from_hex("949179a04576616c7565416182d85d0ef60182241ff461e04161828d64766b0101")

  expect destination.receive(batches[0]) is :store(_)
  expect bytes.encode(destination.stored())
    == from_hex("852256b39345ddeadd19f20082b4168d640101828d64766b010101e0")
}
