// Simulated paged memory. It plays the kernel: it keeps some pages in RAM, picks the next one to
// evict by the clock algorithm, warns its tenant first, and counts the traffic to and from swap.
import ./page_set { PageSet }

// A page is 4 KiB, in words of 64 bits.
pub const page_words = 512

const cache_line_words = 8

// An address counts words, and has to fit in 32 bits.
pub const max_pages = (1 << 32) / page_words

pub type Address = Int where 0 <= it < max_pages * page_words
pub type Page = Int where 0 <= it < max_pages
pub type PageCount = Int where 1 <= it <= max_pages

pub fn page_of(address: Address) -> Page { address / page_words }
pub fn offset_of(address: Address) -> Size { address % page_words }

// An unmapped page has no contents, so it takes up neither RAM nor swap.
pub type State = unmapped | resident | swapped

// A page's state and the clock's record of its use share a byte, which is all that a touch needs.
table Status | state: State {
  unmapped   | :unmapped
  swapped    | :swapped
  idle       | :resident
  used       | :resident
}

// How many frames ahead of the hand a page's status is fetched into the cache.
const hand_lookahead = 8

// A tenant either lets the page go to swap, or offers a resident page whose contents it doesn't
// need.
pub type Answer = let_go | offer(Page)

// The program that lives in the memory. It's warned before a page leaves, and told when one
// arrives.
pub trait Tenant {
  warn_of_eviction(edit self, page: Page, memory: Memory) -> Answer
    proved require memory.agrees_with(self) and memory.state_of(page) is :resident

  welcome(edit self, page: Page, from: State)

  // Whether its records are right for these words, and show a page as being in this state.
  spec is_right_for(self, _words: [u64]) -> Bool { true }
  spec knows(self, _page: Int, _state: State) -> Bool { true }

  // Whether it has objects on a page, and whether it has the same ones as it did.
  spec needs(self, _page: Int) -> Bool { true }
  spec holds_same(self, _before: Self) -> Bool { true }
}

// A fault is a read from swap. Mapping a blank page needs no disk, and isn't one.
pub data Traffic { faults: Int = 0, swap_outs: Int = 0, offers_taken: Int = 0 }

pub type Memory {
  pub readonly ram_pages: PageCount,
  statuses: List<Status> = [],
  mapped: PageSet = PageSet.new(),
  pub readonly swapped_pages: Int = 0,
  pub readonly traffic: Traffic = Traffic {},

  // The resident pages, in the order that the clock's hand passes them.
  pub readonly frames: List<u32> = [],
  hand: Size = 0,
  frame_of: List<u32> = [],

  // Swapping copies nothing. A page's words stay here, and `words_of` refuses them while it's away.
  words: List<u64> = [],
}
  claim @statuses.size <= max_pages and @frame_of.size == @statuses.size
  claim @words.size == @statuses.size * page_words
  claim @frames.size <= @ram_pages
  claim every page, status in @statuses { status is :unmapped or @mapped.has(page) }
  // The frames have each resident page once, and no other.
  claim every frame, page in @frames {
    page < @statuses.size and @statuses[page] is :idle | :used and @frame_of[page] == frame
  }
  claim every page, status in @statuses {
    if status is :idle | :used {
      @frame_of[page] < @frames.size and @frames[@frame_of[page]] == page
    }
  }

// Every word, whether or not it's resident.
pub spec fn Memory.contents(self) -> [u64] { @words }

// One page's words, out of all of them.
pub spec fn page_in(words: [u64], page: Int) -> [u64] {
  opaque

  claim result.size == page_words

  if 0 <= page and (page + 1) * page_words <= words.size {
    words[page * page_words..(page + 1) * page_words]
  } else {
    [0; page_words]
  }
}

// Whether two memories' words are the same on every page but one.
pub spec fn differ_only_on(a: [u64], b: [u64], changed: Int) -> Bool {
  a.size == b.size
    and every page in 0..max_pages { page == changed or page_in(a, page) == page_in(b, page) }
}

pub spec fn Memory.state_of(self, page: Int) -> State {
  if not 0 <= page < @statuses.size { return :unmapped }
  match @statuses[page] {
    :unmapped => :unmapped
    :swapped => :swapped
    :idle | :used => :resident
  }
}

// Whether a tenant's records are right, and show each page where it really is.
pub spec fn Memory.agrees_with<T: Tenant>(self, tenant: T) -> Bool {
  tenant.is_right_for(@words)
    and every page in 0..@statuses.size { tenant.knows(page, @state_of(page)) }
}

// Whether RAM has a page that its tenant doesn't need.
pub spec fn Memory.has_empty_page<T: Tenant>(self, tenant: T) -> Bool {
  any page in 0..@statuses.size { @state_of(page) is :resident and not tenant.needs(page) }
}

// Whether each page that a tenant needs, and that was in RAM, is there still.
pub spec fn Memory.has_kept<T: Tenant>(self, before: Memory, tenant: T) -> Bool {
  every page in 0..before.statuses.size {
    if before.state_of(page) is :resident and tenant.needs(page) { @state_of(page) is :resident }
  }
}

pub spec fn Memory.has_kept_all_but<T: Tenant>(self, sent: Int, before: Memory, tenant: T) -> Bool {
  every page in 0..before.statuses.size {
    if page != sent and tenant.needs(page) { @state_of(page) == before.state_of(page) }
  }
}

pub fn Memory.new(ram_pages: PageCount) -> Memory { Memory { ram_pages } }

// Extends the address space by one unmapped page.
pub fn Memory.add_page(edit self) {
  require @statuses.size < max_pages
  claim @statuses.size == old @statuses.size + 1
  claim every page in 0..max_pages {
    @state_of(page) == (old self).state_of(page)
      and page_in(@words, page) == page_in(old @words, page)
  }

  @statuses.push(:unmapped)
  @frame_of.push(0)
  @words.grow_by(page_words, 0)
}

pub fn Memory.page_count(self) -> Size { @statuses.size }
pub fn Memory.state(self, page: Page) -> State { @statuses[page].state }
pub fn Memory.is_resident(self, page: Page) -> Bool { @statuses[page] is :idle | :used }

// The pages that are in RAM or in swap, in order of address. It takes no time for the others.
pub fn Memory.mapped_pages(self) -> List<u32> {
  claim every page in 0..@page_count() { result.has(u32(page)) or @state_of(page) is :unmapped }

  @mapped.list()
}

// Lends a page's words. Touch the page first.
pub fn Memory.words_of(self, page: Page) -> [u64] {
  require @is_resident(page)
  claim result == page_in(@words, page)

  @words[page * page_words..(page + 1) * page_words]
}

// Reads one word in the same way, which is on the same page as the address.
pub inline fn Memory.word_after(self, address: Address, distance: Size) -> u64 {
  require @is_resident(page_of(address)), offset_of(address) + distance < page_words
  claim result == page_in(@words, page_of(address))[offset_of(address) + distance]

  @words[address + distance]
}

// Writes that word.
pub inline fn Memory.write(edit self, address: Address, distance: Size, word: u64) {
  require @is_resident(page_of(address)), offset_of(address) + distance < page_words
  spec page = page_of(address)
  claim @has_written_on(old self, page)
  claim page_in(@words, page)
    == page_in(old @words, page).with_item_at(offset_of(address) + distance, word)

  @words[address + distance] = word
}

// Sets the words from an address to zero, up to an end that's on its page.
pub fn Memory.blank(edit self, from: Address, end: Int) {
  require @is_resident(page_of(from)), from <= end <= (page_of(from) + 1) * page_words
  spec page = page_of(from)
  claim @has_written_on(old self, page)
  claim every offset in 0..page_words {
    page_in(@words, page)[offset]
      == if from <= page * page_words + offset < end {
        0
      } else {
        page_in(old @words, page)[offset]
      }
  }

  @words[from..end].fill(0)
}

// Whether nothing has changed but the words of one page.
pub spec fn Memory.has_written_on(self, before: Memory, page: Int) -> Bool {
  @statuses == before.statuses
    and @traffic == before.traffic
    and differ_only_on(@words, before.words, page)
}

// Reads a word wherever it is, from outside the simulation. It's only for catching a caller's bugs.
pub fn Memory.peek(self, address: Address) -> u64 { @words[address] }

// A hint to the real processor's cache, which the simulation doesn't see.
pub fn Memory.prefetch(self, address: Int) { @words.prefetch(address) }

pub fn Memory.prefetch_cells(self, page: Page, size: Size) {
  step = max(size, cache_line_words)
  for address in page * page_words..(page + 1) * page_words by step { @words.prefetch(address) }
}

// Uses a page, and first brings it into RAM if it isn't there, which may evict another. A page that
// was unmapped arrives with arbitrary contents.
pub inline fn Memory.touch<T: Tenant>(edit self, page: Page, edit tenant: T) {
  proved require @agrees_with(tenant)
  claim @agrees_with(tenant)
    and tenant.holds_same(old tenant)
    and @contents() == (old self).contents()
  claim @state_of(page) is :resident
  claim if (old self).state_of(page) is :resident { @is_undisturbed_since(old self) }

  // Each read from swap is counted, and nothing else is.
  claim @traffic.faults == old @traffic.faults + Int((old self).state_of(page) is :swapped)

  // No page with objects is given up while there's an empty one.
  claim if (old self).has_empty_page(old tenant) {
    @has_kept(old self, tenant) and @traffic.swap_outs == old @traffic.swap_outs
  }

  if not @is_resident(page) { @bring_in(page, edit tenant) }
  @statuses[page] = :used
}

// Uses a page that's known to be in RAM. This has no way to fault or to evict.
pub inline fn Memory.touch_resident(edit self, page: Page) {
  require @is_resident(page)
  claim @is_undisturbed_since(old self)

  @statuses[page] = :used
}

// Forgets a swapped page without reading it back.
pub fn Memory.drop_from_swap(edit self, page: Page) {
  require @statuses[page] is :swapped

  @statuses[page] = :unmapped
  @mapped.remove(page)
  @swapped_pages -= 1
}

// Changes how much RAM there is, and evicts pages until the rest fit.
pub fn Memory.resize<T: Tenant>(edit self, ram_pages: PageCount, edit tenant: T) {
  proved require @agrees_with(tenant)
  claim @agrees_with(tenant)
    and tenant.holds_same(old tenant)
    and @contents() == (old self).contents()
  claim @ram_pages == ram_pages and @frames.size == min(old @frames.size, ram_pages)

  // No page with objects is given up unless all the empty ones have been.
  claim if @has_empty_page(tenant) {
    @has_kept(old self, tenant) and @traffic.swap_outs == old @traffic.swap_outs
  }

  while @frames.size > ram_pages {
    // No page becomes empty meanwhile, so if one is left, there was one at each eviction so far.
    invariant if @has_empty_page(tenant) {
      @has_kept(old self, tenant) and @traffic.swap_outs == old @traffic.swap_outs
    }

    @give_up_frame(edit tenant)
  }

  @ram_pages = ram_pages
}

// Sends a page to swap if it's in RAM, however much room there is. The tenant is warned as for any
// eviction, so each page that it offers instead goes first.
pub fn Memory.swap_out<T: Tenant>(edit self, page: Page, edit tenant: T) {
  proved require @agrees_with(tenant)
  claim @agrees_with(tenant) and tenant.holds_same(old tenant) and @has_only_evicted_since(old self)
  claim @state_of(page) is not :resident and @has_kept_all_but(page, old self, tenant)
  claim if (old self).state_of(page) is not :resident { @is_undisturbed_since(old self) }

  // It's written once, and not while there's an empty page.
  spec is_written = (old self).state_of(page) is :resident and (old tenant).needs(page)
  claim @traffic.swap_outs == old @traffic.swap_outs + Int(is_written)
  claim if is_written { not @has_empty_page(tenant) }

  while @is_resident(page) {
    // Each turn evicts either this page or an empty one, and leaves the others alone.
    invariant @agrees_with(tenant) and tenant.holds_same(old tenant)
    invariant @has_only_evicted_since(old self) and @has_kept_all_but(page, old self, tenant)

    // For a page that isn't in RAM, the loop never runs.
    invariant if (old self).state_of(page) is not :resident { @is_undisturbed_since(old self) }

    invariant if is_written and @state_of(page) is not :resident {
      @traffic.swap_outs == old @traffic.swap_outs + 1 and not @has_empty_page(tenant)
    } else {
      @traffic.swap_outs == old @traffic.swap_outs
    }

    decreases @frames.size

    @evict(@propose_eviction(@frame_of[page], edit tenant), arriving: none)
  }
}

fn Memory.give_up_frame<T: Tenant>(edit self, edit tenant: T) {
  proved require @agrees_with(tenant)
  claim @agrees_with(tenant)
    and tenant.holds_same(old tenant)
    and @contents() == (old self).contents()
  claim @frames.size == old @frames.size - 1
  claim if @has_empty_page(tenant) {
    (old self).has_empty_page(old tenant)
      and @has_kept(old self, tenant)
      and @traffic.swap_outs == old @traffic.swap_outs
  }

  @evict(@choose_eviction(edit tenant), arriving: none)
}

fn Memory.bring_in<T: Tenant>(edit self, page: Page, edit tenant: T) {
  proved require @agrees_with(tenant) and @state_of(page) is not :resident
  claim @agrees_with(tenant)
    and tenant.holds_same(old tenant)
    and @contents() == (old self).contents()
  claim @state_of(page) is :resident
  claim @traffic.faults == old @traffic.faults + Int((old self).state_of(page) is :swapped)
  claim if (old self).has_empty_page(old tenant) {
    @has_kept(old self, tenant) and @traffic.swap_outs == old @traffic.swap_outs
  }

  from = @state(page)
  if from is :swapped {
    @swapped_pages -= 1
    @traffic.faults += 1
  } else {
    @mapped.add(page)
  }

  if @frames.size < @ram_pages {
    @statuses[page] = :idle
    @frame_of[page] = u32(@frames.size)
    @frames.push(u32(page))
  } else {
    @evict(@choose_eviction(edit tenant), arriving: page)
  }

  tenant.welcome(page, from)
}

// A frame that's to be emptied, and what becomes of its page.
data Eviction { frame: Size, status: Status }

// Proposes the clock's victim, and moves the hand past it unless another page goes instead.
fn Memory.choose_eviction<T: Tenant>(edit self, edit tenant: T) -> Eviction {
  proved require @agrees_with(tenant)

  @turn_to_victim()
  eviction = @propose_eviction(@hand, edit tenant)
  if eviction.status is :swapped { @advance_hand() }
  eviction
}

// Warns the tenant that a frame's page is to leave, and returns the eviction that it agrees to,
// which may be of an empty page instead.
inline fn Memory.propose_eviction<T: Tenant>(self, frame: Size, edit tenant: T) -> Eviction {
  proved require @agrees_with(tenant)
  claim result.frame < @frames.size and result.status is :swapped | :unmapped
  claim tenant.is_right_for(@contents()) and tenant.holds_same(old tenant)
  claim every page in 0..@statuses.size {
    tenant.knows(
      page,
      if page == @frames[result.frame] { result.status.state } else { @state_of(page) },
    )
  }

  // An empty page goes if there is one.
  claim (result.status is :unmapped) == @has_empty_page(old tenant)
  claim if result.status is :unmapped { not tenant.needs(@frames[result.frame]) }

  match tenant.warn_of_eviction(@frames[frame], self) {
    :offer(empty) => {
      if not @is_resident(empty) { panic("a tenant may only offer a resident page") }
      Eviction { frame: @frame_of[empty], status: :unmapped }
    }
    :let_go => Eviction { frame, status: :swapped }
  }
}

// Every eviction is carried out and counted here. Its frame goes to the page that's arriving, or
// with none, to the page in the last frame, which is given up.
inline fn Memory.evict(edit self, eviction: Eviction, arriving: Page?) {
  proved require eviction.status is :swapped | :unmapped
  proved require if arriving is some(page) {
    @state_of(page) is not :resident and @mapped.has(page)
  }

  // Nothing is written to swap for an empty page.
  claim @traffic.swap_outs == old @traffic.swap_outs + Int(eviction.status is :swapped)
  claim @traffic.faults == old @traffic.faults

  Eviction { frame, status } = eviction
  leaving = @frames[frame]
  @statuses[leaving] = status
  if status is :swapped {
    @traffic.swap_outs += 1
    @swapped_pages += 1
  } else {
    @traffic.offers_taken += 1
    @mapped.remove(leaving)
  }

  if arriving is some(page) {
    @statuses[page] = :idle
    @frames[frame] = u32(page)
  } else {
    @frames.swap_remove(frame)
    if @hand == @frames.size { @hand = 0 }
  }

  if @frames.get(frame) is some(heir) { @frame_of[heir] = u32(frame) }
}

// Stops the hand at the first page that hasn't been used since the hand last passed it.
fn Memory.turn_to_victim(edit self) {
  claim @is_undisturbed_since(old self) and @hand < @frames.size

  while @statuses[@frames[@hand]] is :used {
    decreases @statuses.count(status => status is :used)

    @statuses[@frames[@hand]] = :idle
    @advance_hand()
  }
}

fn Memory.advance_hand(edit self) {
  @hand = if @hand + 1 == @frames.size { 0 } else { @hand + 1 }
  if @frames.get(@hand + hand_lookahead) is some(page) { @statuses.prefetch(page) }
}

// Whether nothing has changed but the clock's record of which pages were used.
pub spec fn Memory.is_undisturbed_since(self, before: Memory) -> Bool {
  @has_same_pages(before) and @traffic == before.traffic
}

// Whether no word has changed and no page has arrived, and each that swap has gained was one write.
pub spec fn Memory.has_only_evicted_since(self, before: Memory) -> Bool {
  @words == before.words
    and @traffic.faults == before.traffic.faults
    and @traffic.swap_outs - before.traffic.swap_outs == @swapped_pages - before.swapped_pages
    and every page in 0..@statuses.size {
      before.state_of(page) is :resident or @state_of(page) == before.state_of(page)
    }
}

spec fn Memory.has_same_pages(self, before: Memory) -> Bool {
  @statuses.size == before.statuses.size
    and (every page in 0..@statuses.size { @state_of(page) == before.state_of(page) })
    and @frames == before.frames
    and @words == before.words
}
