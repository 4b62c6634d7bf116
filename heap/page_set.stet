// A set of pages that's quick to list in order, however far apart they are.
import bitset { BitSet }
import ./memory { Page, max_pages }

// A lane has a bit for each of 64 pages. Listing reads only the lanes in use, and a word for every
// 64 of the others, which is 2,048 words in the largest heap.
pub type PageSet { lanes: List<u64> = [], lanes_in_use: BitSet = BitSet.new() }
  claim every lane, bits in @lanes { bits == 0 or @lanes_in_use.has(lane) }

pub spec fn PageSet.has(self, page: Int) -> Bool {
  opaque

  0 <= page and page / 64 < @lanes.size and has_bit(@lanes[page / 64], page % 64)
}

pub fn PageSet.new() -> PageSet { PageSet {} }

pub fn PageSet.add(edit self, page: Page) {
  claim every other: Int { @has(other) == (other == page or (old self).has(other)) }

  @lanes.grow_to(page / 64 + 1, 0)
  @lanes[page / 64] |= u64(1) << (page % 64)
  @lanes_in_use.add(page / 64)
}

pub fn PageSet.remove(edit self, page: Page) {
  claim every other: Int { @has(other) == (other != page and (old self).has(other)) }

  @lanes[page / 64] &= ~(u64(1) << (page % 64))
  if @lanes[page / 64] == 0 { @lanes_in_use.remove(page / 64) }
}

pub fn PageSet.list(self) -> List<u32> {
  claim every page in 0..max_pages { result.has(u32(page)) or not @has(page) }

  var pages = List<u32>()
  lanes = @lanes_in_use.list()
  for at, lane in lanes {
    invariant every page in 0..max_pages {
      pages.has(u32(page)) or not @has(page) or lanes[at..].has(page / 64)
    }

    list_lane(lane, @lanes[lane], edit pages)
  }

  pages
}

fn list_lane(lane: Size, bits: u64, edit pages: List<u32>) {
  claim every page in 0..max_pages {
    if (old pages).has(u32(page)) or (page / 64 == lane and has_bit(bits, page % 64)) {
      pages.has(u32(page))
    }
  }

  var rest = bits
  while rest != 0 {
    // Each bit that has been cleared has had its page listed.
    invariant every page in 0..max_pages {
      if (old pages).has(u32(page))
          or (page / 64 == lane and has_bit(bits, page % 64) and not has_bit(rest, page % 64)) {
        pages.has(u32(page))
      }
    }

    decreases rest

    pages.push(u32(lane * 64 + rest.trailing_zeros()))
    rest &= rest - 1
  }
}
