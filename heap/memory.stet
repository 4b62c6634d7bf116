// Simulated paged memory. It plays the kernel: it keeps some pages in RAM, picks the next one to
// evict by the clock algorithm, warns its tenant first, and counts the traffic to and from swap.

// A page is 4 KiB, in words of 64 bits.
pub const page_words = 512

const cache_line_words = 8

// An address counts words, and has to fit in 32 bits.
pub const max_pages = (1 << 32) / page_words

pub type Address = Int where 0 <= it < max_pages * page_words
pub type Page = Int where 0 <= it < max_pages
pub type PageCount = Int where 1 <= it <= max_pages

pub fn page_of(address: Address) -> Page { address / page_words }
pub fn offset_of(address: Address) -> Size { address % page_words }

// An unmapped page has no contents, so it takes up neither RAM nor swap.
pub type State = unmapped | resident | swapped

// A page's state and the clock's record of its use share a byte, which is all that a touch needs.
table Status | state: State {
  unmapped   | :unmapped
  swapped    | :swapped
  idle       | :resident
  used       | :resident
}

// How many frames ahead of the hand a page's status is fetched into the cache.
const hand_lookahead = 8

// A tenant either lets the page go to swap, or offers a resident page whose contents it doesn't
// need.
pub type Answer = let_go | offer(Page)

// The program that lives in the memory. A warning comes with the page's words.
pub trait Tenant {
  warn_of_eviction(edit self, page: Page, words: [u64]) -> Answer
  welcome_back(edit self, page: Page)
}

// A fault is a read from swap. Mapping a blank page needs no disk, and isn't one.
pub data Traffic { faults: Int = 0, swap_outs: Int = 0, offers_taken: Int = 0 }

pub type Memory {
  pub readonly ram_pages: PageCount,
  statuses: List<Status> = [],
  pub readonly swapped_pages: Int = 0,
  pub readonly traffic: Traffic = Traffic {},

  // The resident pages, in the order that the clock's hand passes them.
  pub readonly frames: List<u32> = [],
  hand: Size = 0,
  frame_of: List<u32> = [],

  // Swapping copies nothing. A page's words stay here, and `words_of` refuses them while it's away.
  words: List<u64> = [],
}

pub fn Memory.new(ram_pages: PageCount) -> Memory { Memory { ram_pages } }

// Extends the address space by one unmapped page.
pub fn Memory.add_page(edit self) {
  @statuses.push(:unmapped)
  @frame_of.push(0)
  @words.grow_by(page_words, 0)
}

pub fn Memory.page_count(self) -> Size { @statuses.size }
pub fn Memory.state(self, page: Page) -> State { @statuses[page].state }
pub fn Memory.is_resident(self, page: Page) -> Bool { @statuses[page] is :idle | :used }

// Lends a page's words, to read or to write. Touch the page first.
pub fn Memory.words_of(self, page: Page) -> edit [u64] {
  require @is_resident(page)

  @words[page * page_words..(page + 1) * page_words]
}

// Lends one word in the same way, which is on the same page as the address.
pub inline fn Memory.word_after(self, address: Address, distance: Size) -> edit u64 {
  require @is_resident(page_of(address)), offset_of(address) + distance < page_words

  @words[address + distance]
}

// Reads a word wherever it is, from outside the simulation. It's only for catching a caller's bugs.
pub fn Memory.peek(self, address: Address) -> u64 { @words[address] }

// A hint to the real processor's cache, which the simulation doesn't see.
pub fn Memory.prefetch(self, address: Int) { @words.prefetch(address) }

pub fn Memory.prefetch_cells(self, page: Page, size: Size) {
  step = max(size, cache_line_words)
  for address in page * page_words..(page + 1) * page_words by step { @words.prefetch(address) }
}

// Uses a page, and first brings it into RAM if it isn't there, which may evict another. A page that
// was unmapped arrives with arbitrary contents.
pub inline fn Memory.touch<T: Tenant>(edit self, page: Page, edit tenant: T) {
  if not @is_resident(page) { @bring_in(page, edit tenant) }
  @statuses[page] = :used
}

// Uses a page that's known to be in RAM. This has no way to fault or to evict.
pub inline fn Memory.touch_resident(edit self, page: Page) {
  require @is_resident(page)

  @statuses[page] = :used
}

// Forgets a swapped page without reading it back.
pub fn Memory.drop_from_swap(edit self, page: Page) {
  require @statuses[page] is :swapped

  @statuses[page] = :unmapped
  @swapped_pages -= 1
}

// Changes how much RAM there is, and evicts pages until the rest fit.
pub fn Memory.resize<T: Tenant>(edit self, ram_pages: PageCount, edit tenant: T) {
  @ram_pages = ram_pages
  while @frames.size > ram_pages {
    frame = @vacate_frame(edit tenant)
    _ = @frames.swap_remove(frame)
    if @frames.get(frame) is some(moved) { @frame_of[moved] = u32(frame) }
    if @hand == @frames.size { @hand = 0 }
  }
}

fn Memory.bring_in<T: Tenant>(edit self, page: Page, edit tenant: T) {
  if @frames.size < @ram_pages {
    @frame_of[page] = u32(@frames.size)
    @frames.push(u32(page))
  } else {
    frame = @vacate_frame(edit tenant)
    @frame_of[page] = u32(frame)
    @frames[frame] = u32(page)
  }

  if replace(edit @statuses[page], :idle) is :swapped {
    @swapped_pages -= 1
    @traffic.faults += 1
    tenant.welcome_back(page)
  }
}

// Evicts one page, and returns the frame that it was in.
fn Memory.vacate_frame<T: Tenant>(edit self, edit tenant: T) -> Size {
  victim = @turn_to_victim()
  match tenant.warn_of_eviction(victim, @words_of(victim)) {
    :offer(empty) => {
      if not @is_resident(empty) { panic("a tenant may only offer a resident page") }
      @statuses[empty] = :unmapped
      @traffic.offers_taken += 1
      @frame_of[empty]
    }
    :let_go => {
      @statuses[victim] = :swapped
      @traffic.swap_outs += 1
      @swapped_pages += 1
      frame = @hand
      @advance_hand()
      frame
    }
  }
}

// Stops the hand at the first page that hasn't been used since the hand last passed it.
fn Memory.turn_to_victim(edit self) -> Page {
  while @statuses[@frames[@hand]] is :used {
    decreases @statuses.count(status => status is :used)

    @statuses[@frames[@hand]] = :idle
    @advance_hand()
  }

  @frames[@hand]
}

fn Memory.advance_hand(edit self) {
  @hand = if @hand + 1 == @frames.size { 0 } else { @hand + 1 }
  if @frames.get(@hand + hand_lookahead) is some(page) { @statuses.prefetch(page) }
}

// Whether nothing has changed but the clock's record of which pages were used.
pub spec fn Memory.is_undisturbed_since(self, before: Memory) -> Bool {
  @page_count() == before.page_count()
    and (every page, status in @statuses { status.state == before.statuses[page].state })
    and @frames == before.frames
    and @traffic == before.traffic
    and @words == before.words
}
