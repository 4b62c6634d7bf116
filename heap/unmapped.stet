// The pool of unmapped pages, which may be nearly all of a heap that was once large.
//
// Like any pool, it's a list whose last page is the next to be used. A sweep refiles every page in
// order of address, which swaps it with the last. That decides where later objects go, and so what
// faults they take. The swaps come to little: nearly every position just gets the next lower page.
// So the pages that aren't in demand are buried, in a form where that takes no work for each.
import ./memory { Page, max_pages }
import ./sequence { Sequence }

// Burying a page and digging it up cost as much as refiling it many times. So that waits until
// there are this many for each page that's in demand.
const spare_per_page = 8

pub type UnmappedPool {
  // The start of the list: its pages in order of address, and where each of those is in the list.
  buried: Sequence = Sequence.new(),
  positions: Sequence = Sequence.new(),

  // The rest of the list, which always has its last page.
  top: List<u32> = [],

  // How many of the pages that the last sweep left here have stayed, and how many have been reused.
  idle: Size = 0,
  reused: Size = 0,
}

pub fn UnmappedPool.new() -> UnmappedPool { UnmappedPool {} }
pub fn UnmappedPool.size(self) -> Size { @buried.size() + @top.size }
pub fn UnmappedPool.last(self) -> Page? { Page(try @top.last()) }
pub fn UnmappedPool.push(edit self, page: Page) { @top.push(u32(page)) }

pub fn UnmappedPool.remove(edit self, page: Page) {
  @top.swap_remove(@top.find_last(u32(page)) else panic("a buried page is never handed out"))
  if @top.is_empty() and @buried.size() > 0 { @top.push(@dig_up(u32(@buried.size() - 1))) }
  if @size() < @idle {
    @idle -= 1
    @reused += 1
  }
}

// Call this after a sweep has pushed some pages, in order of address. It gives the list that the
// sweep would have, by refiling each of the others as it passed.
pub fn UnmappedPool.finish_sweep(edit self, pushed: Size, pages_held: Int) {
  has_others = pushed < @top.size
  if has_others { @top.push(@top.remove(@top.size - pushed - 1)) }

  // Refiling is itself slow among buried pages, so then only recent reuse counts as demand.
  demand = 1 + @reused + if @buried.size() == 0 { pages_held } else { 0 }
  if @top.size > spare_per_page * demand {
    start = u32(@buried.size())
    for at in @top_by_address() { @bury(@top[at], start + at) }
    @top.remove_range(0, @top.size - 1)
  }

  if has_others { @refile_all() }
  (@idle, @reused) = (@size(), 0)
}

fn UnmappedPool.refile_all(edit self) {
  last = @top.size - 1
  @refile_lowest()
  for at in @top_by_address() {
    @refile_buried_below(@top[at])
    @top.swap(at, last)
  }

  @refile_buried_below(max_pages)
}

// Each index of `top` but the last, in order of its page's address.
fn UnmappedPool.top_by_address(self) -> List<u32> {
  var indexes = List.filled_by(@top.size - 1, at => u32(at))
  indexes.sort_by_int(at => @top[at])
  indexes
}

fn UnmappedPool.refile_lowest(edit self) {
  last = @top.size - 1
  lowest = @top.find_min_by(page => page) else panic("the pool has a last page")
  if @buried.count_below(@top[lowest]) == 0 { return @top.swap(lowest, last) }
  position = @positions.item_at(0)
  page = @dig_up(position)
  @bury(replace(edit @top[last], page), position)
}

// Refiles the buried pages between the list's last and a limit. Each one's position gets the page
// before it, so the positions keep their order, and the highest of those pages ends up last.
fn UnmappedPool.refile_buried_below(edit self, limit: Int) {
  edit last = @top[@top.size - 1]
  if last + 1 == limit { return }
  (start, end) = (@buried.count_below(last), @buried.count_below(limit))
  if start == end { return }
  highest = @buried.item_at(end - 1)
  @buried.remove(highest)
  @buried.insert(start, replace(edit last, highest))
}

fn UnmappedPool.bury(edit self, page: u32, position: u32) {
  at = @buried.count_below(page)
  @buried.insert(at, page)
  @positions.insert(at, position)
}

fn UnmappedPool.dig_up(edit self, position: u32) -> u32 {
  page = @buried.item_at(@positions.remove(position))
  @buried.remove(page)
  page
}
