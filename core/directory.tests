// With the larger strides, many ids want the same cell.
test "it holds what a Map would" (toggles: List<u8>) {
  stride = each(1, 16, 1 << 40)
  var directory = Directory.new(), model = Map<JobId, Slot>()
  for slot, toggle in toggles {
    id = stride * (toggle % 64)
    if model.swap_remove(id) is not none {
      directory.remove(id)
    } else {
      directory.add(id, slot)
      model[id] = slot
    }
  }

  for n in -1..=64 { expect directory.get(stride * n) == model.get(stride * n) }
}

test "a job that stays open while many others pass doesn't make it grow" {
  var directory = Directory.new()
  directory.add(0, 7)
  for id in 1..1000 {
    directory.add(id, 9)
    directory.remove(id)
  }

  expect directory.get(0) == 7 and directory.cells.size == first_size
}
