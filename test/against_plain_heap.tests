// Random programs that run on a heap and on the plain one, whose every address, answer and figure
// it has to match.
import bookmark {
  Budget, Heap, Marking, OutOfMemory, PageCount, Ref, Shape, cell_of, limit_of,
  set_pages_per_region, word_for,
}
import random
import ./plain_heap { NoRoom, PlainHeap }

data Held { ref: Ref, shape: Shape, roots: Int = 0 }

fn Held.cell(self) -> Int { cell_of(@ref) }

type Twins { heap: Heap, plain: PlainHeap, rng: random.Rng, held: List<Held> = [] }

fn Twins.new(seed: Int, heap_pages: PageCount, marking: Marking) -> Twins {
  Twins {
    heap: Heap.new(4, heap_pages, marking),
    plain: PlainHeap.new(4, heap_pages, marking is :ordinary),
    rng: random.new(seed),
  }
}

fn Twins.allocate(edit self, refs: Size, words: Size) {
  expected = some(@plain.allocate(refs, words)) catch NoRoom(_) { none }
  ref = some(@heap.allocate(refs, words)) catch OutOfMemory(_) { none }
  expect ref.map(made => Int(cell_of(made))) == expected
  if ref is some(made) { @held.push(Held { ref: made, shape: Shape { refs, words } }) }
}

fn Twins.use_object(edit self) {
  // Half of all references go to the oldest object, so that its count gets high.
  target = @held[@rng.below(2) * @rng.below(@held.size)]
  at = @rng.below(@held.size)
  Held { ref, shape, roots } = @held[at]
  cell = @held[at].cell()
  slot = @rng.below(max(1, if @rng.below(4) == 0 { shape.refs + shape.words } else { shape.refs }))
  match @rng.below(10) {
    0 => {
      change = if roots > 0 and @rng.below(4) > 0 { -1 } else { 1 }
      if change == 1 { @heap.root(ref) } else { @heap.unroot(ref) }
      @plain.add_roots(cell, change)
      @held[at].roots += change
    }
    _ if slot == shape.refs + shape.words => {}
    1..=3 if slot < shape.refs => {
      expect @heap.get_ref(ref, slot).map(to => Int(cell_of(to))) == @plain.get_ref(cell, slot)
    }
    1..=5 if slot >= shape.refs => {
      expect @heap.get_word(ref, slot - shape.refs) == @plain.get_word(cell, slot)
    }
    _ if slot >= shape.refs => {
      // The word looks just like a reference.
      @heap.set_word(ref, slot - shape.refs, word_for(target.ref))
      @plain.set_word(cell, slot, word_for(target.ref))
    }
    4 => {
      @heap.set_ref(ref, slot, none)
      @plain.set_ref(cell, slot, none)
    }
    else => {
      @heap.set_ref(ref, slot, target.ref)
      @plain.set_ref(cell, slot, target.cell())
    }
  }
}

fn Twins.take_turn(edit self, shapes: [(Size, Size)]) {
  match @rng.below(200) {
    0 => @collect_fully()
    1..=2 => {
      @heap.collect()
      @plain.collect()
    }
    3..=4 => {
      @heap.collect_if_due()
      @plain.collect_if_due()
    }
    5..=9 => {
      ram_pages = PageCount(1 + @rng.below(16))
      @heap.set_ram_pages(ram_pages)
      @plain.set_ram_pages(ram_pages)
    }
    // In a tight heap, this is on either side of the most that could ever fit.
    10 if limit_of(@heap) < 100 => @allocate(1, (limit_of(@heap) - 1) * 511 - @rng.below(2))
    choice if choice < 60 or @held.is_empty() => {
      (refs, words) = shapes[@rng.below(shapes.size)]
      @allocate(refs, words)
    }
    else => @use_object()
  }

  @compare_figures()
}

fn Twins.collect_fully(edit self) {
  @heap.collect_fully()
  @plain.collect_fully()
  @compare_figures()
}

fn Twins.step(edit self) {
  budget = Budget(@rng.below(4))
  if @rng.below(4) == 0 {
    expect @heap.step(budget) == @plain.step(budget)
  } else {
    expect @heap.step_if_due(budget) == @plain.step_if_due(budget)
  }

  @compare_figures()
}

fn Twins.shelve(edit self) {
  held = @rng.choice(@held) else return
  @heap.shelve(held.ref)
  @plain.shelve(held.cell())
  @compare_figures()
}

fn Twins.compare_figures(edit self) {
  s = @heap.stats()
  expect @plain.figures() == [
    s.faults,
    s.swap_outs,
    s.empty_pages_offered,
    s.collections,
    s.collection_faults,
    s.passes,
    s.pass_faults,
    s.objects,
    s.resident_pages,
    s.swapped_pages,
  ]
  for held in @held { expect @heap.has(held.ref) == @plain.has(held.cell()) }
  @held.retain(held => @plain.has(held.cell()))
}

fn Twins.compare_objects(self) {
  bookmarks = @plain.bookmarks()
  for held in @held {
    expect @heap.is_resident(held.ref) == @plain.is_resident(held.cell())
    expect @heap.bookmarks(held.ref) == (bookmarks.get(held.cell()) else 0)
  }
}

fn Twins.run(edit self, shapes: [(Size, Size)], takes_steps: Bool = false, shelves: Bool = false) {
  for turn in 0..1000 {
    @take_turn(shapes)
    if takes_steps and @rng.below(6) == 0 { @step() }
    if shelves and @rng.below(6) == 0 { @shelve() }
    if turn % 20 == 0 { @compare_objects() }
  }
}

const mixes: List<List<(Size, Size)>> = [
  [(0, 0), (1, 0), (2, 1), (3, 100), (2, 200), (4, 507)],
  [(1, 0), (9, 50), (3, 160), (2, 160), (600, 500)],
  [(2, 120), (12, 110)],
]

test "a random program gets the plain heap's every answer" (seed: Int, is_tight: Bool, mix: u8) {
  var twins = Twins.new(seed, if is_tight { 12 } else { 1000 }, each(Marking.all))
  set_pages_per_region(edit twins.heap, each(1, 100))
  twins.run(mixes[mix % 3])
}

test "a random program that takes steps gets the plain heap's every answer" (
  seed: Int,
  is_tight: Bool,
  mix: u8,
) {
  var twins = Twins.new(seed, if is_tight { 12 } else { 1000 }, each(Marking.all))
  twins.run(mixes[mix % 3], takes_steps: true)
}

test "a random program that shelves gets the plain heap's every answer" (
  seed: Int,
  is_tight: Bool,
  mix: u8,
) {
  var twins = Twins.new(seed, if is_tight { 12 } else { 1000 }, each(Marking.all))
  twins.run(mixes[mix % 3], takes_steps: true, shelves: true)
}

// Which unused page comes next depends on every sweep since the heap shrank, and decides the order
// of later faults.
test "a heap that grows large and shrinks gets the plain heap's every answer" (seed: Int, mix: u8) {
  var twins = Twins.new(seed, 10_000, each(Marking.all))
  for _ in 0..3 {
    twins.allocate(0, 511 * twins.rng.below(700))
    for _ in 0..150 {
      twins.take_turn(mixes[mix % 3])
      if twins.rng.below(3) == 0 { twins.step() }
      if twins.rng.below(6) == 0 { twins.shelve() }
      if twins.rng.below(20) == 0 { twins.collect_fully() }
    }
  }
}

test "an object with two levels of spines faults as in the plain heap" {
  var twins = Twins.new(1, 10_000, :bookmarking)
  twins.allocate(100_000, 511 * 509 - 100_000 + each(0, 1, 511, 512, 70_000))
  twins.heap.set_ram_pages(2)
  twins.plain.set_ram_pages(2)
  Held { ref, shape, .. } = twins.held[0]
  for index in [shape.words - 1, 0, shape.words - 512, shape.words - 513, shape.words - 1] {
    twins.heap.set_word(ref, index, 1)
    twins.plain.set_word(twins.held[0].cell(), shape.refs + index, 1)
    expect twins.heap.stats().faults == twins.plain.figures()[0]
  }
}
