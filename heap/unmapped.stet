// The pool of unmapped pages, which may be nearly all of a heap that was once large.
//
// It's a list whose last page is the next to be used. After each sweep, it's *rotated*: each of its
// pages in turn, from the lowest address to the highest, changes places with the one that's then
// last. That order decides where later objects go, and so what faults they take, which is why it
// has to be kept exactly.
//
// The list's top is a plain one. The pages that aren't in demand are buried beneath it, where a
// rotation takes no time for each.
import ./buried { BuriedPages }
import ./memory { Page, max_pages }

// Burying a page and digging it up cost as much as rotating it many times. So that waits until
// there are this many for each page that's in demand.
const spare_per_page = 8

pub type UnmappedPool {
  buried: BuriedPages = BuriedPages.new(),

  // The rest of the list, which always has its last page.
  top: List<u32> = [],

  // How many pages the last sweep left here, and the fewest that there have been since.
  size_after_sweep: Size = 0,
  least_size: Size = 0,
}
  // No page is listed twice, whether in the top or buried, and the buried ones leave no gap.
  claim lists_once(@top, @buried)
  claim every position: Int { @buried.fills(position) == (0 <= position < @buried.size()) }

spec fn lists_once(top: [u32], buried: BuriedPages) -> Bool {
  top.all_distinct(page => page) and every page in top { not buried.has(page) }
}

pub spec fn UnmappedPool.has(self, page: Int) -> Bool {
  opaque

  lists(@top, @buried, page)
}

spec fn lists(top: [u32], buried: BuriedPages, page: Int) -> Bool {
  buried.has(page) or any listed in top { listed == page }
}

pub spec fn UnmappedPool.has_one_more(self, fewer: UnmappedPool, added: Int) -> Bool {
  not fewer.has(added) and every page: Int { @has(page) == (page == added or fewer.has(page)) }
}

pub spec fn UnmappedPool.has_same_pages(self, before: UnmappedPool) -> Bool {
  every page: Int { @has(page) == before.has(page) }
}

pub fn UnmappedPool.new() -> UnmappedPool {
  claim every page: Int { not result.has(page) }

  UnmappedPool {}
}

pub fn UnmappedPool.size(self) -> Size { @buried.size() + @top.size }

pub fn UnmappedPool.last(self) -> Page? {
  claim if result is some(page) { @has(page) }

  Page(try @top.last())
}

// Adds a page that's new or has been offered, which is then the next to be used.
pub fn UnmappedPool.push(edit self, page: Page) {
  proved require not @has(page)
  claim @has_one_more(old self, page)

  @top.push(u32(page))
}

// Adds a page that a sweep has dropped from swap. The last place is kept for the coming rotation to
// carry pages in, so this one goes just before it.
pub fn UnmappedPool.add_dropped(edit self, page: Page) {
  proved require not @has(page)
  claim @has_one_more(old self, page)

  @top.push(u32(page))
  if @top.size > 1 { @top.swap(@top.size - 2, @top.size - 1) }
}

pub fn UnmappedPool.remove(edit self, page: Page) {
  claim (old self).has_one_more(self, page)

  @top.swap_remove(@top.find_last(u32(page)) else panic("a buried page is never handed out"))
  if @top.is_empty() and @buried.size() > 0 { @top.push(@buried.dig_up(u32(@buried.size() - 1))) }
  @least_size = min(@least_size, @size())
}

pub fn UnmappedPool.finish_sweep(edit self, pages_held: Int) {
  claim @has_same_pages(old self)

  if @top.size > spare_per_page * @demand(pages_held) { @bury_top() }
  if @size() > 1 { @rotate() }
  @reset_demand()
}

// How many pages are likely to be wanted before the next sweep: those that were reused since the
// last, and as many again as the heap holds. But a long top is slow to rotate among buried pages,
// so once there are any, only reuse counts.
fn UnmappedPool.demand(self, pages_held: Int) -> Int {
  reused = @size_after_sweep - @least_size
  1 + reused + if @buried.size() == 0 { pages_held } else { 0 }
}

fn UnmappedPool.reset_demand(edit self) { (@size_after_sweep, @least_size) = (@size(), @size()) }

// Buries all of the top but its last page.
fn UnmappedPool.bury_top(edit self) {
  claim @has_same_pages(old self)

  start = u32(@buried.size())
  order = by_address(@top[..@top.size - 1])
  for done, at in order {
    invariant @buried.size() == start + done
    invariant every page: Int {
      @buried.has(page)
        == ((old @buried).has(page) or any earlier in 0..done { @top[order[earlier]] == page })
    }

    invariant every position: Int {
      @buried.fills(position)
        == (0 <= position < start or any earlier in 0..done { start + order[earlier] == position })
    }

    @buried.bury(@top[at], start + at)
  }

  prove every at in 0..@top.size - 1 { @buried.has(@top[at]) and @buried.fills(start + at) }
  @top.remove_range(0, @top.size - 1)
}

fn UnmappedPool.rotate(edit self) {
  claim @has_same_pages(old self)

  @put_lowest_last()
  last = @top.size - 1
  for at in by_address(@top[..last]) {
    // Pages only change places, so the same ones are listed, once each.
    invariant lists_once(@top, @buried) and @top.size == last + 1
    invariant every page: Int { lists(@top, @buried, page) == (old self).has(page) }

    @buried.rotate_below(@top[at], edit @top[last])
    @top.swap(at, last)
  }

  @buried.rotate_below(max_pages, edit @top[last])
}

// This is a rotation's first exchange. From then on, the last page is just below the one whose turn
// is next.
fn UnmappedPool.put_lowest_last(edit self) {
  claim @has_same_pages(old self)

  last = @top.size - 1
  lowest = @top.find_min_by(page => page) else panic("the pool has a last page")
  if not @buried.has_any_below(@top[lowest]) { return @top.swap(lowest, last) }
  position = @buried.position_of_lowest()
  page = @buried.dig_up(position)
  @buried.bury(replace(edit @top[last], page), position)
}

// The indexes of some pages, in order of their addresses.
fn by_address(pages: [u32]) -> List<u32> {
  claim result.size == pages.size
    and result.all_distinct(at => at)
    and every at in result { at < pages.size }
  claim every at in 0..pages.size {
    any listed in result { listed == at }
  }

  var indexes = List.filled_by(pages.size, at => u32(at))
  indexes.sort_by_int(at => pages[at])
  indexes
}
