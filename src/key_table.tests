import ./key_set { KeySet }

test "numbers keys as a plain list does" (values: List<(u8, Bool, Bool)>) {
  var table = KeyTable.new(values.size), model = List<GroupKey>()
  for (first, last, is_list) in values {
    own: Key = [first % 16, 0, 0, Int(last)]
    key: GroupKey = if is_list { :solutions(KeySet.of([own, [0; 4]])) } else { :formula(own) }
    if not model.has(key) { model.push(key) }
    expect model.find(key) == table.file(key)
    expect table.keys == model
  }
}

test "there's room even if every key hashes to the last slot" {
  capacity = 8
  var table = KeyTable.new(capacity), value = 0
  while table.keys.size < capacity {
    value += 1
    key: GroupKey = :formula([value; 4])
    if home_slot(key, table.home_count) == table.home_count - 1 { _ = table.file(key) }
  }

  for position, key in copy table.keys { expect table.file(key) == position }
}
