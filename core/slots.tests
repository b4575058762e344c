test "a freed object's handle doesn't find the object that takes its slot" {
  var slots = Slots<Text>.new()
  ada = slots.add("Ada") else panic("there's room")
  slots.free(ada.id)
  expect slots.id_of(ada) is none and not slots.has_object(ada.id) and slots.size == 0

  ben = slots.add("Ben") else panic("there's room")
  expect ben.id == ada.id and slots.handle_of(ada.id) == ben
  expect slots.get(ben) == "Ben" and slots.get(ada) is none
}

test "a slot is retired before its generation runs out" {
  var generations = Generations()
  generations.add_slot()
  generations.set(0, 0xffff_fffa)
  var slots = Slots<Int> { generations, values: [none], reusable: FreeIds(), size: 0, limit: 2 }
  slots.reusable.add(0)
  for expected_id in [0, 0, 1, 1] {
    handle = slots.add(7) else panic("there's room")
    expect handle.id == expected_id
    slots.free(handle.id)
  }
}

test "no old handle comes back to life as a slot's generation outgrows a byte" {
  var slots = Slots<Int>.new(), handles = List<Handle>()
  for serial in 0..300 {
    newest = slots.add(serial) else panic("there's room")
    expect slots.get(newest) == serial and handles.all(handle => slots.id_of(handle) is none)
    slots.free(newest.id)
    handles.push(newest)
  }
}

fn Slots.fill<T: Owned + Copy>(edit self, count: Int, value: T) -> List<Handle> {
  List.filled_by(count, _ => @add(value) else panic("there's room"))
}

test "a trim gives back the free slots after the last object, and still reuses the others" {
  var slots = Slots<Int>.new(5)
  handles = slots.fill(5, 7)
  slots.free_all([1, 3, 4])
  slots.trim()
  expect slots.slot_count() == 3 and slots.size == 2
  expect slots.get(handles[0]) == 7 and slots.get(handles[2]) == 7
  expect slots.fill(3, 8).map(handle => handle.id) == [1, 3, 4]
  expect slots.add(9) is none
}

test "no old handle comes back to life when trimmed slots are made again" {
  var slots = Slots<Int>.new(), handles = List<Handle>()
  for round in 0..200 {
    newest = slots.fill([1, 3, 70, 2][round % 4], round)
    expect newest.all(handle => slots.get(handle) == round)
    expect handles.all(handle => slots.id_of(handle) is none)
    slots.free_all(newest.map(handle => handle.id))
    handles.extend(newest)
    if round % 3 > 0 {
      slots.trim()
      expect slots.slot_count() == 0
    }
  }
}

test "a trim keeps a worn or retired slot, so that new ones aren't worn too" {
  var slots = Slots<Int>.new()
  _ = slots.fill(3, 7)
  generation = each(u32(0x8000_0001), final_generation - 2, final_generation)
  slots.generations.set(1, generation)
  worn = slots.handle_of(1)
  slots.free_all([0, 1, 2])
  slots.trim()
  expect slots.slot_count() == 2

  newest = slots.fill(4, 8)
  expect slots.id_of(worn) is none
  expect newest.any(handle => handle.id == 1) == (generation < final_generation)
  expect newest.all(handle => handle.id == 1 or handle.generation == 3)
}

test "once a nearly worn slot has been given back, later imports soon stop being given back" {
  var slots = Slots<Int>.new(), handles = slots.fill(2, 7)

  // The second slot is on its object number 2^30 - 2.
  slots.generations.set(1, 0x7fff_fffb)
  handles.push(slots.handle_of(1))
  slots.free(1)
  slots.trim()
  slot_counts = List.filled_by(5, _ => {
    newest = slots.fill(100, 8)
    expect handles[1..].all(handle => slots.id_of(handle) is none)
    slots.free_all(newest.map(handle => handle.id))
    handles.extend(newest)
    slots.trim()
    slots.slot_count()
  })

  expect slot_counts == [1, 1, 101, 101, 101]
}
