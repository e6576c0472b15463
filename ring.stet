// A queue of a fixed size, whose items are only ever swapped. Each slot that's not in use holds a
// spare item, so that a large buffer can go round and round without being copied, made or freed.

pub type Ring<T: Owned> { slots: List<T>, head: Size, pub readonly size: Size }
  where head < slots.size and size <= slots.size

// Makes an empty ring, with a slot for each spare.
pub fn Ring.new(take spares: List<T>) -> Ring<T> {
  require spares.size > 0

  claim result.size == 0 and result.capacity() == old spares.size

  Ring { slots: spares, head: 0, size: 0 }
}

pub fn Ring.capacity(self) -> Size { @slots.size }

// Returns an item, counting from the oldest.
pub fn Ring.at(self, index: Int) -> edit T {
  require 0 <= index < @size

  @slots[@slot_of(index)]
}

// The spare that the next push will hand back.
pub spec fn Ring.next_spare(self) -> T { @slots[@slot_of(@size)] }

// Adds an item as the newest, and leaves a spare in its place.
pub fn Ring.push(edit self, edit item: T) {
  require @size < @capacity()

  claim @size == old @size + 1 and @capacity() == old @capacity()
  claim identical(@at(old @size), old item) and identical(item, (old self).next_spare())
  claim every i in 0..old @size { identical(@at(i), (old self).at(i)) }

  slot = @slot_of(@size)
  swap(edit @slots[slot], edit item)
  @size += 1
}

// Moves the oldest item into `item`, and keeps what was there as a spare.
pub fn Ring.pop(edit self, edit item: T) {
  require @size > 0

  claim @size == old @size - 1 and @capacity() == old @capacity()
  claim identical(item, (old self).at(0))
  claim every i in 0..@size { identical(@at(i), (old self).at(i + 1)) }

  swap(edit @slots[@head], edit item)
  @head = @slot_of(1)
  @size -= 1
}

// Turns the items in `from..to` into spares, and moves the newer ones up to close the gap.
pub fn Ring.remove_range(edit self, from: Int, to: Int) {
  require 0 <= from <= to <= @size

  claim @size == old @size - (to - from) and @capacity() == old @capacity()
  claim every i in 0..from { identical(@at(i), (old self).at(i)) }
  claim every i in from..@size { identical(@at(i), (old self).at(i + (to - from))) }

  gap = to - from
  for index in to..@size {
    // The older items stay put, those that are done have moved up, and the rest are yet to move.
    invariant every i in 0..from { identical(@at(i), (old self).at(i)) }
    invariant every i in from..index - gap { identical(@at(i), (old self).at(i + gap)) }
    invariant every i in index..@size { identical(@at(i), (old self).at(i)) }

    @slots.swap(@slot_of(index - gap), @slot_of(index))
  }

  @size -= gap
}

fn Ring.slot_of(self, index: Int) -> Size {
  require 0 <= index <= @slots.size

  slot = @head + index
  if slot < @slots.size { slot } else { slot - @slots.size }
}
