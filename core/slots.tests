test "a freed object's handle doesn't find the object that takes its slot" {
  var slots = Slots<Text>.new()
  ada = slots.add("Ada") else panic("there's room")
  slots.free(ada.id)
  expect slots.id_of(ada) is none and not slots.is_in_use(ada.id) and slots.size == 0

  ben = slots.add("Ben") else panic("there's room")
  expect ben.id == ada.id and slots.handle_of(ada.id) == ben
  expect slots.get(ben) == "Ben" and slots.get(ada) is none
}

test "a slot is retired before its generation runs out" {
  var slots = Slots<Int> { generations: [0xffff_fffa], values: [none], reusable: [0], size: 0 }
  for expected_id in [0, 0, 1, 1] {
    handle = slots.add(7) else panic("there's room")
    expect handle.id == expected_id
    slots.free(handle.id)
  }
}
