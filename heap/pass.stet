// A pass is a full collection that can stop before any fault, and let the program run.
//
// It marks first. Whatever the program makes, roots or links to meanwhile is marked too, so no
// object has to be scanned twice. Once none is left to scan, the marked objects lead only to each
// other, and all the rest are declared gone at once. The program can't reach those again, so the
// sweep can take them apart a page at a time.
part of collector

pub type Budget = Int where it >= 0

type Phase = no_pass | marking | sweeping

pub fn Collector.is_in_pass(self) -> Bool { @phase is not :no_pass }
fn Collector.is_sweeping(self) -> Bool { @phase is :sweeping }

// Whether an object has been declared gone, though it may still have its cell.
pub inline fn Collector.is_gone(self, cell: Cell) -> Bool {
  @is_sweeping() and not @marks.has(cell)
}

pub fn Collector.begin_pass(edit self, memory: Memory, roots: CellSet) {
  proved require are_mapped(roots, memory)
  claim @phase is :marking and every live: CellSet {
    if are_mapped(live, memory) { @is_sound(memory.contents(), live, roots) }
  }

  @phase = :marking
  @clear_marks(memory)
  @mark_roots(roots, memory)
}

// The next four tell a pass what the program does between its steps. They do nothing if there's no
// pass.

pub fn Collector.note_new_page(edit self) {
  if @is_in_pass() { @marks.add_page() }
}

// A new object points at nothing, so it needs no scan, and can't make the pass longer.
pub inline fn Collector.note_new_object(edit self, cell: Cell) {
  if @is_in_pass() { @marks.add(cell) }
}

pub inline fn Collector.note_root(edit self, cell: Cell) {
  if @is_in_pass() { @keep(cell) }
}

// Call this before a reference slot is written.
pub inline fn Collector.note_write(edit self, holder: Cell, word: u64) {
  require not @is_gone(holder)

  if @is_in_pass() and target_of(word) is some(target) { @keep(target) }
}

fn Collector.keep(edit self, cell: Cell) {
  require not @is_gone(cell)

  @mark(cell)
}

// Carries on until the pass has swept all the garbage, or needs a fault beyond the budget. Returns
// whether there's more to do. If not, call `stop`.
pub fn Collector.step(edit self, budget: Budget, edit memory: Memory, edit ledger: Ledger) -> Bool {
  spec words = (old memory).contents()
  proved require memory.agrees_with(ledger) and @is_in_pass()
  proved require @is_pass_on_track(words, ledger.space.live)
    and @knows_what_is_linked(words, ledger.space.live)
  claim never uses Ledger.free except [Collector.free]
  claim @is_in_pass()

  spec limit = old memory.traffic.faults + budget
  claim if result { memory.traffic.faults == limit } else { memory.traffic.faults <= limit }

  // Only what isn't marked is changed or freed, and not until the marks are final.
  claim @has_spared(memory, ledger, old memory, old ledger)
  claim has_all(@marks, old @marks) and @is_pass_on_track(words, old ledger.space.live)
  claim @is_sweeping() or (memory.contents() == words and ledger.holds_same(old ledger))
  claim if old @is_sweeping() { @is_sweeping() and @marks == old @marks }
  claim if result {
    @is_pass_on_track(memory.contents(), ledger.space.live)
      and @knows_what_is_linked(memory.contents(), ledger.space.live)
  } else {
    @is_sweeping() and has_all(@marks, ledger.space.live)
  }

  var left: Budget = budget
  if not @is_sweeping() {
    @mark_within(edit left, edit memory, edit ledger)
    if not @unscanned.is_empty() { return true }
    @start_sweep(edit memory, edit ledger)
  }

  @unlink_within(edit left, edit memory, edit ledger)
  proof outlasts_sweep(self, old memory, old ledger, memory, ledger)
  if not @unswept.is_empty() { return true }

  // No garbage is bookmarked now, so what's left can be freed wherever it is, with no fault.
  @sweep(edit memory, edit ledger)
  false
}

fn Collector.mark_within(edit self, edit budget: Budget, edit memory: Memory, edit ledger: Ledger) {
  spec words = (old memory).contents()
  proved require memory.agrees_with(ledger)
    and @is_pass_on_track(words, ledger.space.live)
    and not @is_sweeping()
  claim memory.agrees_with(ledger) and ledger.holds_same(old ledger) and memory.contents() == words
  claim has_all(@marks, old @marks) and @is_pass_on_track(words, ledger.space.live)
  claim memory.traffic.faults + budget == old memory.traffic.faults + old budget
  claim budget == 0 or @unscanned.is_empty()

  while @unscanned.last() is some(last) {
    // allow(may-not-terminate): an object is only queued when it's marked, which happens once.
    invariant memory.agrees_with(ledger)
      and ledger.holds_same(old ledger)
      and memory.contents() == words
    invariant has_all(@marks, old @marks) and @is_pass_on_track(words, old ledger.space.live)

    cell = Cell(last)

    // A routine collection may have freed it while it waited.
    is_live = ledger.space.live.has(cell)
    if is_live and not pay_for(page_of(cell), edit budget, memory) { return }
    _ = @unscanned.pop()
    if is_live {
      memory.touch(page_of(cell), edit ledger)
      @scan(cell, memory)
    }
  }
}

// The resident pages can't wait for another step, since their references may not be recorded.
fn Collector.start_sweep(edit self, edit memory: Memory, edit ledger: Ledger) {
  proved require memory.agrees_with(ledger)
  claim @is_sweeping() and @has_spared(memory, ledger, old memory, old ledger)
  claim @knows_what_is_linked(memory.contents(), ledger.space.live)
    and memory.traffic == old memory.traffic

  @phase = :sweeping
  @unswept = @swapped_with_garbage(memory, ledger).reversed()
  @unlink_resident(edit memory, edit ledger)
}

fn Collector.unlink_within(
  edit self,
  edit budget: Budget,
  edit memory: Memory,
  edit ledger: Ledger,
) {
  proved require memory.agrees_with(ledger)
    and @knows_what_is_linked(memory.contents(), ledger.space.live)
  claim @has_spared(memory, ledger, old memory, old ledger)
  claim @knows_what_is_linked(memory.contents(), ledger.space.live)
  claim memory.traffic.faults + budget == old memory.traffic.faults + old budget
  claim budget == 0 or @unswept.is_empty()

  while @unswept.last() is some(last) {
    invariant @has_spared(memory, ledger, old memory, old ledger)

    page = Page(last)

    // The page may have returned meanwhile, and lost its garbage to a routine collection.
    if @garbage_on(page, ledger) != no_bits {
      if not pay_for(page, edit budget, memory) { return }
      @unlink(page, edit memory, edit ledger)
      @free_unbookmarked(page, memory, edit ledger)
    }

    _ = @unswept.pop()
  }
}

// Takes what it costs to use a page out of a budget. Returns false if the budget doesn't cover it.
fn pay_for(page: Page, edit budget: Budget, memory: Memory) -> Bool {
  if memory.state(page) is not :swapped { return true }
  if budget == 0 { return false }
  budget -= 1
  true
}
