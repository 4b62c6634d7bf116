// How an object is laid out in its cell: a header, then its references, then its data.
//
// No cell crosses a page, so an object that's too big for one is split, as layout.stet says.
import ./cell_set { Cell }
import ./memory { offset_of, page_words }

// A slot is one word of an object, and holds a reference or data.
pub const max_slots = page_words - 1

pub type SlotCount = Int where 0 <= it <= max_slots

// Tells apart the objects that have had the same cell. It's never 0, so a link's word isn't either.
pub type Stamp = u32 where it != 0

pub data Header { stamp: u32, refs: SlotCount, words: SlotCount, is_spine: Bool = false }

// Whether a slot is in the object's own cell. A spine's cell has none of the whole's slots.
pub fn Header.holds_ref(self, index: Int) -> Bool { not @is_spine and 0 <= index < @refs }
pub fn Header.holds_word(self, index: Int) -> Bool { not @is_spine and 0 <= index < @words }

// Whether a slot of the cell itself, counting its references, holds data.
pub fn Header.holds_data(self, slot: Int) -> Bool { @refs <= slot < @refs + @words }

pub fn Header.encode(self) -> u64 {
  claim Header.decode(result) == self

  (u64(@stamp) << 32) | (u64(Int(@is_spine)) << 18) | (u64(@words) << 9) | u64(@refs)
}

pub fn Header.decode(word: u64) -> Header {
  Header {
    stamp: u32(word >> 32),
    refs: SlotCount(word & 0x1ff),
    words: SlotCount((word >> 9) & 0x1ff),
    is_spine: ((word >> 18) & 1) == 1,
  }
}

// What a reference slot holds, unless it's null.
pub data Link { cell: u32, stamp: Stamp }

pub const null: u64 = 0

pub fn Link.encode(self) -> u64 {
  claim Link.decode(result) == self

  (u64(@stamp) << 32) | u64(@cell)
}

// The cell that a reference slot points at, which is 0 if it's null.
pub fn linked_cell(word: u64) -> u32 { u32.wrap(word) }

pub fn is_link(word: u64) -> Bool {
  claim every target: Cell {
    points_at(word, target) == (result and linked_cell(word) == target)
  }

  word >> 32 != 0
}

pub fn Link.decode(word: u64) -> Link? {
  Link { cell: linked_cell(word), stamp: try Stamp.of(u32(word >> 32)) }
}

// The reference slots of the object that starts this many words into a page.
pub spec fn slots_at(page: [u64], offset: Int) -> [u64] {
  if not 0 <= offset < page.size { return [] }
  page[offset + 1..min(offset + 1 + Header.decode(page[offset]).refs, page.size)]
}

pub spec fn points_at(word: u64, target: Int) -> Bool {
  opaque

  Link.decode(word) is some(link) and link.cell == target
}

pub inline fn ref_slots(page: [u64], cell: Cell) -> [u64] {
  claim result == slots_at(page, offset_of(cell))

  at = offset_of(cell)
  page[at + 1..at + 1 + Header.decode(page[at]).refs]
}

// The cell that a reference slot points at.
pub inline fn target_of(word: u64) -> Cell? {
  claim every target: Cell { points_at(word, target) == (result == target) }

  Cell((try Link.decode(word)).cell)
}

// A quick test of a whole page, which data can pass by looking like a reference.
pub simd fn may_point_at(page: [u64], cell: Cell) -> Bool {
  claim result or every word in page { linked_cell(word) != cell }

  var matches: u64 = 0
  for word in page { matches |= u64(Int(linked_cell(word) == cell)) }

  matches != 0
}
