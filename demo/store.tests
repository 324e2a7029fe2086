import shardmove { Change }

test "a batch erases its span, and then makes its changes" {
  var store = Store()
  for key in ["a", "b", "c", "d", "e"] { store.set(key.bytes, "old".bytes) }

  changes: List<Change> = [
    Change { key: "c".bytes, value: "new".bytes },
    Change { key: "e".bytes, value: none },
  ]
  store.apply(Batch { erase: Range { start: "b".bytes, end: "d".bytes }, changes })

  expect store.rows_in(Range { start: [] }) == [
    Row { key: "a".bytes, value: "old".bytes },
    Row { key: "c".bytes, value: "new".bytes },
    Row { key: "d".bytes, value: "old".bytes },
  ]
}
