// How an object is laid out in its cell: a header, then its references, then its data.
import ./memory { Address, offset_of, page_words }

// A slot is one word of an object, and holds a reference or data.
pub const max_slots = page_words - 1

pub type SlotCount = Int where 0 <= it <= max_slots

// Tells apart the objects that have had the same cell. It's never 0, so a link's word isn't either.
pub type Stamp = u32 where it != 0

pub data Header { stamp: u32, refs: SlotCount, words: SlotCount }

pub fn Header.encode(self) -> u64 {
  claim Header.decode(result) == self

  (u64(@stamp) << 32) | (u64(@words) << 9) | u64(@refs)
}

pub fn Header.decode(word: u64) -> Header {
  Header {
    stamp: u32(word >> 32),
    refs: SlotCount(word & 0x1ff),
    words: SlotCount((word >> 9) & 0x1ff),
  }
}

// What a reference slot holds, unless it's null.
pub data Link { cell: u32, stamp: Stamp }

pub const null: u64 = 0

pub fn Link.encode(self) -> u64 {
  claim Link.decode(result) == self

  (u64(@stamp) << 32) | u64(@cell)
}

pub fn Link.decode(word: u64) -> Link? {
  Link { cell: u32.wrap(word), stamp: try Stamp.of(u32(word >> 32)) }
}

// Writes a new object, with null references and data of zeros.
pub fn initialize(edit page: [u64], cell: Address, header: Header) {
  at = offset_of(cell)
  page[at] = header.encode()
  page[at + 1..at + 1 + header.refs + header.words].fill(0)
}

// Visits the cell of each object that this one points at.
pub fn each_target(page: [u64], cell: Address, visit: fn(Address)) {
  at = offset_of(cell)
  for word in page[at + 1..at + 1 + Header.decode(page[at]).refs] {
    if Link.decode(word) is some(link) { visit(link.cell) }
  }
}

pub fn clear_links(edit page: [u64], cell: Address) {
  at = offset_of(cell)
  refs = Header.decode(page[at]).refs
  page[at + 1..at + 1 + refs].fill(null)
}
