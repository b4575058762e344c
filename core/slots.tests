test "a freed object's handle doesn't find the object that takes its slot" {
  var slots = Slots<Text>.new()
  ada = slots.add("Ada") else panic("there's room")
  slots.free(ada.id)
  expect slots.id_of(ada) is none and not slots.is_in_use(ada.id) and slots.size == 0

  ben = slots.add("Ben") else panic("there's room")
  expect ben.id == ada.id and slots.handle_of(ada.id) == ben
  expect slots.get(ben) == "Ben" and slots.get(ada) is none
}

test "a slot is retired before its generation runs out" {
  var generations = Generations()
  generations.add_slot()
  generations.set(0, 0xffff_fffa)
  var slots = Slots<Int> { generations, values: [none], reusable: [0], size: 0, limit: 2 }
  for expected_id in [0, 0, 1, 1] {
    handle = slots.add(7) else panic("there's room")
    expect handle.id == expected_id
    slots.free(handle.id)
  }
}

test "no old handle comes back to life as a slot's generation outgrows a byte" {
  var slots = Slots<Int>.new(), handles = List<Handle>()
  for serial in 0..300 {
    newest = slots.add(serial) else panic("there's room")
    expect slots.get(newest) == serial and handles.all(handle => slots.id_of(handle) is none)
    slots.free(newest.id)
    handles.push(newest)
  }
}
