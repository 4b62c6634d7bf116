// A pass is a full collection that can stop before any fault, and let the program run.
//
// It marks first. Whatever the program makes, roots or links to meanwhile is marked too, so no
// object has to be scanned twice. Once none is left to scan, the marked objects lead only to each
// other, and all the rest are declared gone at once. The program can't reach those again, so the
// sweep can take them apart a page at a time.
part of collector

pub type Budget = Int where it >= 0

pub type Pass {
  collector: Collector,
  is_sweeping: Bool = false,

  // The pages whose garbage the sweep has still to unlink. The next one is last.
  unswept: List<u32> = [],
}

// This takes the marks, and `into_marks` gives them back.
pub fn Pass.new(memory: Memory, roots: CellSet, edit marks: CellSet) -> Pass {
  proved require are_mapped(roots, memory)
  claim not result.is_sweeping and every live: CellSet {
    if are_mapped(live, memory) { result.is_sound(memory.contents(), live, roots) }
  }

  var collector = Collector.new(memory, edit marks)
  collector.mark_roots(roots, memory)
  Pass { collector }
}

pub fn Pass.into_marks(take self) -> CellSet { @collector.marks }

pub fn Pass.add_page(edit self) { @collector.marks.add_page() }

// Whether an object has been declared gone, though it may still have its cell.
pub fn Pass.is_gone(self, cell: Cell) -> Bool { @is_sweeping and not @collector.marks.has(cell) }

// Call this before an object is rooted.
pub fn Pass.keep(edit self, cell: Cell) {
  require not @is_gone(cell)

  @collector.mark(cell)
}

// Call this before a reference slot is written.
pub fn Pass.note_write(edit self, holder: Cell, word: u64) {
  require not @is_gone(holder)

  if target_of(word) is some(target) { @keep(target) }
}

// A new object points at nothing, so it needs no scan, and can't make the pass longer.
pub fn Pass.keep_new(edit self, cell: Cell) { @collector.marks.add(cell) }

// Carries on until the pass is over, or needs a fault beyond the budget. Returns whether it's still
// under way.
pub fn Pass.step(edit self, budget: Budget, edit memory: Memory, edit ledger: Ledger) -> Bool {
  spec words = (old memory).contents()
  proved require memory.agrees_with(ledger)
  proved require @is_on_track(words, ledger.space.live)
    and @knows_what_is_linked(words, ledger.space.live)
  claim never uses Ledger.free except [Collector.free]

  spec limit = old memory.traffic.faults + budget
  claim if result { memory.traffic.faults == limit } else { memory.traffic.faults <= limit }

  // Only what isn't marked is changed or freed, and not until the marks are final.
  claim @collector.has_spared(memory, ledger, old memory, old ledger)
  claim has_all(@collector.marks, old @collector.marks)
    and @is_on_track(words, old ledger.space.live)
  claim @is_sweeping or (memory.contents() == words and ledger.holds_same(old ledger))
  claim if old @is_sweeping { @is_sweeping and @collector.marks == old @collector.marks }
  claim if result {
    @is_on_track(memory.contents(), ledger.space.live)
      and @knows_what_is_linked(memory.contents(), ledger.space.live)
  } else {
    @is_sweeping and has_all(@collector.marks, ledger.space.live)
  }

  var left: Budget = budget
  if not @is_sweeping {
    @mark(edit left, edit memory, edit ledger)
    if not @collector.unscanned.is_empty() { return true }
    @start_sweep(edit memory, edit ledger)
  }

  @unlink(edit left, edit memory, edit ledger)
  proof outlasts_sweep(self, old memory, old ledger, memory, ledger)
  if not @unswept.is_empty() { return true }

  // No garbage is bookmarked now, so what's left can be freed wherever it is, with no fault.
  @collector.sweep(edit memory, edit ledger)
  false
}

fn Pass.mark(edit self, edit budget: Budget, edit memory: Memory, edit ledger: Ledger) {
  spec words = (old memory).contents()
  proved require memory.agrees_with(ledger)
    and @is_on_track(words, ledger.space.live)
    and not @is_sweeping
  claim memory.agrees_with(ledger) and ledger.holds_same(old ledger) and memory.contents() == words
  claim has_all(@collector.marks, old @collector.marks) and @is_on_track(words, ledger.space.live)
  claim memory.traffic.faults + budget == old memory.traffic.faults + old budget
  claim budget == 0 or @collector.unscanned.is_empty()

  while @collector.unscanned.last() is some(last) {
    // allow(may-not-terminate): an object is only queued when it's marked, which happens once.
    invariant memory.agrees_with(ledger)
      and ledger.holds_same(old ledger)
      and memory.contents() == words
    invariant has_all(@collector.marks, old @collector.marks)
      and @is_on_track(words, old ledger.space.live)

    cell = Cell(last)

    // A routine collection may have freed it while it waited.
    is_live = ledger.space.live.has(cell)
    if is_live and not pay_for(page_of(cell), edit budget, memory) { return }
    _ = @collector.unscanned.pop()
    if is_live {
      memory.touch(page_of(cell), edit ledger)
      @collector.scan(cell, memory)
    }
  }
}

// The resident pages can't wait for another step, since their references may not be recorded.
fn Pass.start_sweep(edit self, edit memory: Memory, edit ledger: Ledger) {
  proved require memory.agrees_with(ledger)
  claim @is_sweeping and @collector.has_spared(memory, ledger, old memory, old ledger)
  claim @knows_what_is_linked(memory.contents(), ledger.space.live)
    and memory.traffic == old memory.traffic

  @is_sweeping = true
  @unswept = @collector.swapped_with_garbage(memory, ledger).reversed()
  @collector.unlink_resident(edit memory, edit ledger)
}

fn Pass.unlink(edit self, edit budget: Budget, edit memory: Memory, edit ledger: Ledger) {
  proved require memory.agrees_with(ledger)
    and @knows_what_is_linked(memory.contents(), ledger.space.live)
  claim @collector.has_spared(memory, ledger, old memory, old ledger)
  claim @knows_what_is_linked(memory.contents(), ledger.space.live)
  claim memory.traffic.faults + budget == old memory.traffic.faults + old budget
  claim budget == 0 or @unswept.is_empty()

  while @unswept.last() is some(last) {
    invariant @collector.has_spared(memory, ledger, old memory, old ledger)

    page = Page(last)

    // The page may have returned meanwhile, and lost its garbage to a routine collection.
    if @collector.garbage_on(page, ledger) != no_bits {
      if not pay_for(page, edit budget, memory) { return }
      @collector.unlink(page, edit memory, edit ledger)
      @collector.free_unbookmarked(page, memory, edit ledger)
    }

    _ = @unswept.pop()
  }
}

// Takes what it costs to use a page out of a budget. Returns false if the budget doesn't cover it.
fn pay_for(page: Page, edit budget: Budget, memory: Memory) -> Bool {
  if memory.state(page) is not :swapped { return true }
  if budget == 0 { return false }
  budget -= 1
  true
}
