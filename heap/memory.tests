type Event = warned(Int) | returned(Int)
type Recorder { spare: Page? = none, events: List<Event> = [] }

Recorder is Tenant {
  fn warn_of_eviction(edit self, page: Page, _memory: Memory) -> Answer {
    @events.push(:warned(page))
    if @spare.take() is some(spare) { :offer(spare) } else { :let_go }
  }

  fn welcome(edit self, page: Page, from: State) {
    if from is :swapped { @events.push(:returned(page)) }
  }
}

fn Memory.states(self) -> List<State> { List.filled_by(@page_count(), page => @state(page)) }

fn six_pages(ram_pages: PageCount) -> Memory {
  var memory = Memory.new(ram_pages)
  for _ in 0..6 { memory.add_page() }
  memory
}

test "a page comes back from swap as it left, for one fault" {
  var memory = six_pages(1), tenant = Recorder {}
  memory.touch(0, edit tenant)
  memory.write(0, 511, 42)
  memory.touch(1, edit tenant)
  expect memory.state(0) == :swapped and memory.traffic.faults == 0

  memory.touch(0, edit tenant)
  expect memory.words_of(0)[511] == 42
  expect memory.traffic == Traffic { faults: 1, swap_outs: 2 }
  expect tenant.events == [:warned(0), :warned(1), :returned(0)]
}

test "a page that was used lately gets a second chance" {
  var memory = six_pages(3), tenant = Recorder {}
  for page in [0, 1, 2, 3, 1, 4] { memory.touch(page, edit tenant) }
  expect tenant.events == [:warned(0), :warned(2)]
}

test "an offered page goes in the victim's place, and never reaches swap" {
  var memory = six_pages(2), tenant = Recorder { spare: 1 }
  for page in 0..3 { memory.touch(page, edit tenant) }
  expect memory.states()[..3] == [:resident, :unmapped, :resident]
  expect memory.traffic == Traffic { offers_taken: 1 }
}

test "a page that's swapped out by request is written once, and leaves its frame free" {
  var memory = six_pages(2), tenant = Recorder {}
  for page in 0..2 { memory.touch(page, edit tenant) }
  for _ in 0..2 { memory.swap_out(1, edit tenant) }
  memory.touch(2, edit tenant)
  expect memory.states()[..3] == [:resident, :swapped, :resident]
  expect memory.traffic == Traffic { swap_outs: 1 } and tenant.events == [:warned(1)]
}

test "an offer doesn't save a page that's swapped out by request" {
  var memory = six_pages(4), tenant = Recorder { spare: 0 }
  for page in 0..3 { memory.touch(page, edit tenant) }
  memory.swap_out(2, edit tenant)
  expect memory.states()[..3] == [:unmapped, :resident, :swapped]
    and memory.mapped_pages() == [1, 2]
  expect memory.traffic == Traffic { swap_outs: 1, offers_taken: 1 }
}

type Few = Int where 0 <= it < 6
type Step = touch(Few) | resize(Few) | swap_out(Few)

test "RAM is never overfilled, and every move is announced and counted" (steps: List<Step>) {
  var memory = six_pages(2), tenant = Recorder {}, traffic = Traffic {}
  for step in steps {
    before = memory.states()
    tenant.events.clear()
    match step {
      :touch(page) => memory.touch(page, edit tenant)
      :resize(extra) => memory.resize(1 + extra, edit tenant)
      :swap_out(page) => memory.swap_out(page, edit tenant)
    }

    pages: List<Page> = [0, 1, 2, 3, 4, 5]
    left = pages.filter(page => before[page] is :resident and not memory.is_resident(page))
    back = pages.filter(page => before[page] is :swapped and memory.is_resident(page))
    traffic.swap_outs += left.size
    traffic.faults += back.size
    expect memory.traffic == traffic and tenant.events.size == left.size + back.size
    expect left.all(page => tenant.events.has(:warned(page)))
    expect back.all(page => tenant.events.has(:returned(page)))
    expect memory.frames.map(page => Page(page)).sorted()
      == pages.filter(page => memory.is_resident(page))
    expect memory.swapped_pages == memory.states().count(state => state is :swapped)
    expect memory.frames.size <= memory.ram_pages
  }
}
