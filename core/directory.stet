// Finds an open job's record by its id. Every job is entered and removed, whether or not anyone
// looks for it, and a Map alone would make that up to 40% slower.
//
// Ids come in order, so each usually has a cell to itself, which is picked by its low bits. A job
// only goes in a Map if it's still open when another wants its cell.
import ./job { JobId }
import ./ledger { Slot }

data Cell { id: JobId, slot: Slot }

// No job's id is negative.
const empty_cell = Cell { id: -1, slot: 0 }

// The number of cells is a power of two. It doubles if there are fewer than this many for each job
// in the Map, so it depends on how many jobs are open, and not on how far apart their ids are.
const cells_for_each_displaced = 8
const first_size = 16

pub type Directory { cells: List<Cell>, displaced: Map<JobId, Slot> = Map() } where cells.size > 0

// Whether each job is in its own cell or in the Map, and never both.
pub spec fn Directory.is_valid(self) -> Bool {
  opaque

  (every id, _ in @displaced { id >= 0 }) and every at, cell in @cells {
    cell.id < 0 or (@home(cell.id) == at and not @displaced.has(cell.id))
  }
}

// Whether this is `before` with one id's slot changed, and all the others left alone.
pub spec fn Directory.updates(self, before: Directory, id: JobId, slot: Slot?) -> Bool {
  @is_valid() and every other: JobId {
    @slot_of(other) == if other == id { slot } else { before.slot_of(other) }
  }
}

pub spec fn Directory.slot_of(self, id: JobId) -> Slot? {
  opaque

  if id < 0 { return none }
  cell = @cells[@home(id)]
  if cell.id == id { cell.slot } else { @displaced.get(id) }
}

pub fn Directory.new(size: Int = first_size) -> Directory {
  proved require 0 < size
  claim result.is_valid() and every id: JobId { result.slot_of(id) is none }

  Directory { cells: List.filled(size, empty_cell) }
}

fn Directory.home(self, id: JobId) -> Int {
  claim 0 <= result < @cells.size

  id & (@cells.size - 1)
}

pub fn Directory.get(self, id: JobId) -> Slot? {
  claim result == @slot_of(id)

  if id < 0 { return none }
  cell = @cells[@home(id)]
  if cell.id == id { cell.slot } else { @displaced.get(id) }
}

pub inline fn Directory.add(edit self, id: JobId, slot: Slot) {
  proved require @is_valid() and id >= 0 and @slot_of(id) is none
  claim @updates(old self, id, slot)

  @put(id, slot)
  if @displaced.size > @cells.size / cells_for_each_displaced { self = @doubled() }
}

pub inline fn Directory.remove(edit self, id: JobId) {
  proved require @is_valid()
  claim @updates(old self, id, none)

  home = @home(id)
  if @cells[home].id == id { @cells[home] = empty_cell } else { @displaced.swap_remove(id) }
}

inline fn Directory.put(edit self, id: JobId, slot: Slot) {
  proved require @is_valid() and id >= 0 and @slot_of(id) is none
  claim @updates(old self, id, slot)

  home = @home(id)
  was = replace(edit @cells[home], Cell { id, slot })
  if was.id >= 0 { @displaced[was.id] = was.slot }
}

fn Directory.doubled(self) -> Directory {
  proved require @is_valid()
  claim result.is_valid() and every id: JobId { result.slot_of(id) == @slot_of(id) }

  var larger = Directory.new(2 * @cells.size)
  for id, slot in @displaced {
    invariant larger.is_valid() and every other: JobId {
      larger.slot_of(other) == if _rest.has(other) { none } else { @displaced.get(other) }
    }

    larger.put(id, slot)
  }

  for at, cell in @cells {
    invariant larger.is_valid() and every other: JobId {
      larger.slot_of(other)
        == if @home(other) < at { @slot_of(other) } else { @displaced.get(other) }
    }

    if cell.id >= 0 { larger.put(cell.id, cell.slot) }
  }

  larger
}
