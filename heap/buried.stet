// The start of the unmapped pool's list, in a form that can be rotated without visiting each page.
import ./sequence { Sequence }

// The pages are in order of address. The nth of them is at the nth of `positions` in the pool's
// list.
pub type BuriedPages { pages: Sequence = Sequence.new(), positions: Sequence = Sequence.new() }

pub spec fn BuriedPages.has(self, page: Int) -> Bool { @pages.has(page) }
pub spec fn BuriedPages.fills(self, position: Int) -> Bool { @positions.has(position) }

// Whether it has just one page and one position that some others lack.
pub spec fn BuriedPages.adds_to(self, fewer: BuriedPages, page: Int, position: Int) -> Bool {
  @size() == fewer.size() + 1
    and not fewer.has(page)
    and not fewer.fills(position)
    and (every other: Int { @has(other) == (other == page or fewer.has(other)) })
    and every other: Int { @fills(other) == (other == position or fewer.fills(other)) }
}

pub fn BuriedPages.new() -> BuriedPages { BuriedPages {} }
pub fn BuriedPages.size(self) -> Size { @pages.size() }
pub fn BuriedPages.has_any_below(self, page: u32) -> Bool { @pages.count_below(page) > 0 }
pub fn BuriedPages.position_of_lowest(self) -> u32 { @positions.item_at(0) }

pub fn BuriedPages.bury(edit self, page: u32, position: u32) {
  proved require not @has(page) and not @fills(position)
  claim @adds_to(old self, page, position)

  at = @pages.count_below(page)
  @pages.insert(at, page)
  @positions.insert(at, position)
}

// Removes the page that's at a position, and returns it.
pub fn BuriedPages.dig_up(edit self, position: u32) -> u32 {
  proved require @fills(position)
  claim (old self).adds_to(self, result, position)

  page = @pages.item_at(@positions.remove(position))
  @pages.remove(page)
  page
}

// Has each page from `carried` up to a limit change places with `carried`, lowest first. Each of
// their positions gets the next lower page, so those keep their order, and only one page comes and
// one goes.
pub fn BuriedPages.rotate_below(edit self, limit: Int, edit carried: u32) {
  proved require not @has(carried)
  claim not @has(carried) and @size() == (old self).size() and identical(@positions, old @positions)
  claim every page: Int {
    (@has(page) or page == carried) == ((old self).has(page) or page == old carried)
  }

  if carried + 1 == limit { return }
  (start, end) = (@pages.count_below(carried), @pages.count_below(limit))
  if start == end { return }
  highest = @pages.item_at(end - 1)
  @pages.remove(highest)
  @pages.insert(start, replace(edit carried, highest))
}
