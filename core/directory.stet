// Finds an open job's record by its id. Every job is entered and removed, whether or not anyone
// looks for it, and a Map alone would make that up to 40% slower.
//
// Ids come in order, so each usually has a cell to itself, which is picked by its low bits. A job
// only goes in a Map if it's still open when another wants its cell.
import ./job { JobId }
import ./ledger { Slot }

data Cell { id: JobId, slot: Slot }

// No job's id is negative.
const empty_cell = Cell { id: -1, slot: 0 }

// The number of cells is a power of two. It doubles if there are fewer than this many for each job
// in the Map, so it depends on how many jobs are open, and not on how far apart their ids are.
const cells_for_each_displaced = 8
const first_size = 16

pub type Directory { cells: List<Cell>, displaced: Map<JobId, Slot> = Map() } where cells.size > 0

pub fn Directory.new(size: Int = first_size) -> Directory {
  Directory { cells: List.filled(size, empty_cell) }
}

fn Directory.home(self, id: JobId) -> Int { id & (@cells.size - 1) }

pub fn Directory.get(self, id: JobId) -> Slot? {
  if id < 0 { return none }
  cell = @cells[@home(id)]
  if cell.id == id { cell.slot } else { @displaced.get(id) }
}

pub inline fn Directory.add(edit self, id: JobId, slot: Slot) {
  @put(id, slot)
  if @displaced.size > @cells.size / cells_for_each_displaced { self = @doubled() }
}

pub inline fn Directory.remove(edit self, id: JobId) {
  home = @home(id)
  if @cells[home].id == id { @cells[home] = empty_cell } else { @displaced.swap_remove(id) }
}

inline fn Directory.put(edit self, id: JobId, slot: Slot) {
  home = @home(id)
  was = replace(edit @cells[home], Cell { id, slot })
  if was.id >= 0 { @displaced[was.id] = was.slot }
}

fn Directory.doubled(self) -> Directory {
  var larger = Directory.new(2 * @cells.size)
  for id, slot in @displaced { larger.put(id, slot) }
  for cell in @cells {
    if cell.id >= 0 { larger.put(cell.id, cell.slot) }
  }

  larger
}
