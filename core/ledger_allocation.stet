// Finding words for a new record, and reusing those of one that has closed.

part of ledger

// No record begins here, so it ends a list of free ones.
const no_slot = 0

// Up to this many stages, a record has just the space that it needs. A larger one has space for a
// power of two, so that jobs of many different lengths can reuse each other's records.
const most_snug_stages = 16

fn size_class(stages: Size) -> Int {
  claim result == class_of(stages)

  if stages <= most_snug_stages { stages } else { most_snug_stages + u64(stages - 1).bit_width() }
}

fn record_size(stages: Size) -> Int {
  claim result == block_size(class_of(stages)) and result < 1 << 60

  stage_at(0, if stages <= most_snug_stages { stages } else { 1 << u64(stages - 1).bit_width() })
}

internal spec fn Ledger.has_room_for(self, id: JobId, stages: Size, value: Int) -> Bool {
  max(max(id, value), @words.size + block_size(class_of(stages))) <= W.most
}

// Whether a new record's numbers would fit in this ledger's words, provided that its cycles do.
internal fn Ledger.can_hold(self, id: JobId, reach: Reach) -> Bool {
  claim result == @has_room_for(id, reach.stages, reach.value)

  max(max(id, reach.value), @words.size + record_size(reach.stages)) <= W.most
}

inline fn Ledger.allocate(edit self, stages: Size) -> Slot {
  proved require @is_valid() and @words.size + block_size(class_of(stages)) <= W.most
  claim @is_valid() and identical(@records, old @records) and not @records.has(result)
  claim @blocks.get(result) == Block { class: class_of(stages), is_free: false }

  class = size_class(stages)
  if class >= @free.size { @free.grow_to(class + 1, no_slot) }

  spec before = self
  slot = @free[class]
  if slot == no_slot {
    end = @words.size
    @words.grow_by(record_size(stages), 0)
    @blocks = proof_only(@blocks.with_entry(end, Block { class, is_free: false }))
    proof new_block_keeps_valid(before, self, class)
    return end
  }

  @free[class] = @get(slot)
  @prefetch(@free[class])
  @blocks = proof_only(@blocks.with_entry(slot, Block { class, is_free: false }))
  proof reuse_keeps_valid(before, self, class)
  slot
}

// Puts a record's words at the head of their size class's free list.
inline fn Ledger.release(edit self, slot: Slot, class: Int) {
  proved require 0 <= slot < @words.size and 0 <= class < @free.size

  @set(slot, @free[class])
  @free[class] = slot
  @blocks = proof_only(@blocks.with_entry(slot, Block { class, is_free: true }))
}
