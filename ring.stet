// A queue of a fixed size, whose items are only ever swapped. Each slot that's not in use holds a
// spare item, so that a large buffer can go round and round without being copied, made or freed.

pub type Ring<T: Owned> { slots: List<T>, head: Size, pub readonly size: Size }
  where head < slots.size and size <= slots.size

// Makes an empty ring, with a slot for each spare.
pub fn Ring.new(take spares: List<T>) -> Ring<T> {
  require spares.size > 0

  claim result.size == 0 and result.capacity() == old spares.size

  Ring { slots: spares, head: 0, size: 0 }
}

pub fn Ring.capacity(self) -> Size { @slots.size }

// Returns an item, counting from the oldest.
pub fn Ring.at(self, index: Int) -> edit T {
  require 0 <= index < @size

  @slots[@slot_of(index)]
}

// Like `at`, but it carries on past the newest item to the spares, in the order that they'll be
// used.
pub fn Ring.slot(self, index: Int) -> edit T {
  require 0 <= index < @capacity()

  @slots[@slot_of(index)]
}

// Adds an item as the newest, and leaves a spare in its place.
pub fn Ring.push(edit self, edit item: T) {
  require @size < @capacity()

  claim @size == old @size + 1 and @capacity() == old @capacity()
  claim identical(@at(old @size), old item) and identical(item, (old self).slot(old @size))
  claim every i in 0..old @size { identical(@at(i), (old self).at(i)) }
  claim every i in @size..@capacity() { identical(@slot(i), (old self).slot(i)) }

  slot = @slot_of(@size)
  swap(edit @slots[slot], edit item)
  @size += 1
}

// Moves the oldest item into `item`, and keeps what was there as a spare.
pub fn Ring.pop(edit self, edit item: T) {
  require @size > 0

  claim @size == old @size - 1 and @capacity() == old @capacity()
  claim identical(item, (old self).at(0))
  claim every i in 0..@size { identical(@at(i), (old self).at(i + 1)) }
  claim every i in @size..@capacity() - 1 { identical(@slot(i), (old self).slot(i + 1)) }
  claim identical(@slot(@capacity() - 1), old item)

  swap(edit @slots[@head], edit item)
  @head = @slot_of(1)
  @size -= 1
}

// Turns the items in `from..to` into spares, and moves the newer ones up to close the gap.
pub fn Ring.remove_range(edit self, from: Int, to: Int) {
  require 0 <= from <= to <= @size

  claim @size == old @size - (to - from) and @capacity() == old @capacity()
  claim every i in 0..from { identical(@at(i), (old self).at(i)) }
  claim every i in from..@size { identical(@at(i), (old self).at(i + (to - from))) }

  // Two rings that are given the same calls keep their spares in step too.
  claim every i in 0..@capacity() {
    identical(@slot(i), (old self).slot(moved_from(i, from, to, old @size)))
  }

  gap = to - from
  for index in to..@size {
    // The older items stay put, and those that are done have moved up.
    invariant every i in 0..from { identical(@at(i), (old self).at(i)) }
    invariant every i in from..index - gap { identical(@at(i), (old self).at(i + gap)) }

    // The rest are yet to move.
    invariant every i in index..@size { identical(@at(i), (old self).at(i)) }

    // Where each slot ends up depends only on the indexes, and not on what the ring holds.
    invariant every i in 0..@capacity() {
      identical(@slot(i), (old self).slot(moved_from(i, from, to, index)))
    }

    @slots.swap(@slot_of(index - gap), @slot_of(index))
  }

  @size -= gap
}

// Where the item at `index` was, before those in `to..end` were each swapped up to start at `from`.
pub spec fn moved_from(index: Int, from: Int, to: Int, end: Int) -> Int {
  claim if 0 <= from <= to { result == index or (0 <= index < end and 0 <= result < end) }
  decreases max(end - to, 0)

  if end <= to { return index }
  (near, far) = (end - 1 - (to - from), end - 1)
  moved_from(if index == near { far } else if index == far { near } else { index }, from, to, far)
}

fn Ring.slot_of(self, index: Int) -> Size {
  require 0 <= index <= @slots.size

  slot = @head + index
  if slot < @slots.size { slot } else { slot - @slots.size }
}
