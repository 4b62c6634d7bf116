// The start of the unmapped pool's list, in a form that can be rotated without visiting each page.
import ./sequence { Sequence }

// The pages are in order of address. The nth of them is at the nth of `positions` in the pool's
// list.
pub type BuriedPages { pages: Sequence = Sequence.new(), positions: Sequence = Sequence.new() }

pub fn BuriedPages.new() -> BuriedPages { BuriedPages {} }
pub fn BuriedPages.size(self) -> Size { @pages.size() }
pub fn BuriedPages.has_any_below(self, page: u32) -> Bool { @pages.count_below(page) > 0 }
pub fn BuriedPages.position_of_lowest(self) -> u32 { @positions.item_at(0) }

// Adds a page at a position that has none.
pub fn BuriedPages.bury(edit self, page: u32, position: u32) {
  at = @pages.count_below(page)
  @pages.insert(at, page)
  @positions.insert(at, position)
}

// Removes the page that's at a position, and returns it.
pub fn BuriedPages.dig_up(edit self, position: u32) -> u32 {
  page = @pages.item_at(@positions.remove(position))
  @pages.remove(page)
  page
}

// Has each page from `carried` up to a limit change places with `carried`, lowest first. Each of
// their positions gets the next lower page, so those keep their order, and only one page comes and
// one goes.
pub fn BuriedPages.rotate_below(edit self, limit: Int, edit carried: u32) {
  if carried + 1 == limit { return }
  (start, end) = (@pages.count_below(carried), @pages.count_below(limit))
  if start == end { return }
  highest = @pages.item_at(end - 1)
  @pages.remove(highest)
  @pages.insert(start, replace(edit carried, highest))
}
