// Random programs that run on a heap and on a plain graph, which says what each call has to keep,
// free, bookmark and send to swap.
import bookmark {
  Budget, Heap, Marking, OutOfMemory, PageCount, Ref, Shape, cell_of, ledger_of, limit_of,
  memory_of, page_states, ref_from, set_pages_per_region,
}
import random
import /heap/cell_set { Cell }
import /heap/memory { page_of }
import /heap/object { Header, Link, Stamp, null }

// The plain version of the heap is a graph, with no pages or bookmarks. Each part of a large object
// is a node, since it may be swapped out alone, and the whole's node refers to its parts.
data Node {
  refs: List<Ref?>,
  words: List<u64>,
  roots: Int = 0,
  is_part: Bool = false,
  is_gone: Bool = false,
  whole: Shape? = none,
}

fn Node.blank(shape: Shape) -> Node {
  Node { refs: List.filled(shape.refs, none), words: List.filled(shape.words, 0) }
}

fn Node.shape(self) -> Shape { @whole else Shape { refs: @refs.size, words: @words.size } }

type Graph = Map<Ref, Node>

fn reachable(graph: Graph, starts: [Ref]) -> Set<Ref> {
  var found = Set<Ref>(), waiting = copy starts
  while waiting.pop() is some(ref) {
    if found.has(ref) { continue }
    found.add(ref)
    waiting.append(graph[ref].refs.filter_map(target => target))
  }

  found
}

// A random program that runs on a heap and a graph together.
type Trial {
  heap: Heap,
  rng: random.Rng,
  shapes: List<Shape>,
  graph: Graph = Map(),
  shelve_percent: Int = 0,

  // How often it takes a step of a pass, and what the one that's under way owes it.
  step_percent: Int = 0,
  promise: Promise? = none,
}

// What a pass has still to free, and how many more faults it may take.
data Promise { garbage: Set<Ref>, faults: Int }

// Unlike the heap's `bookmarks` and `is_resident`, these two can be asked of garbage that's gone.

fn Trial.bookmarks(self, ref: Ref) -> Int {
  if @heap.has(ref) { return @heap.bookmarks(ref) }
  ledger_of(@heap).bookmarks(cell_of(ref), memory_of(@heap))
}

fn Trial.is_in_ram(self, ref: Ref) -> Bool {
  if @heap.has(ref) { return @heap.is_resident(ref) }
  memory_of(@heap).is_resident(page_of(cell_of(ref)))
}

// The objects that a program could have a reference to.
fn Trial.objects(self) -> List<Ref> {
  @graph.filter_map((ref, node) => if node.is_part or node.is_gone { none } else { some(ref) })
}

fn Trial.pick(edit self) -> Ref { @rng.choice(@objects()) else panic("there's an object") }

fn Trial.allocate(edit self) {
  shape = @shapes[@rng.below(@shapes.size)]
  is_large = shape.refs + shape.words > 511
  stats = @heap.stats()
  ref = @heap.allocate(shape.refs, shape.words) catch OutOfMemory(_) {
    expect @heap.stats() == stats
    if is_large { return }
    expect stats.resident_pages + stats.swapped_pages == limit_of(@heap)
    expect @empty_pages().is_empty()
    return
  }

  expect not @graph.has(ref)
  if not is_large {
    @graph[ref] = Node.blank(shape)
    return
  }

  // A spine is written last, so it's still in RAM.
  spine = cell_of(ref)
  parts = List.filled_by((shape.refs + shape.words).ceil_div(511), at => {
    Link.decode(memory_of(@heap).word_after(spine, 1 + at)).map(link => ref_from(link))
  })

  @graph[ref] = Node { refs: parts, words: [], whole: shape }
  @add_parts()
}

// Adds the cells that a large object has just taken.
fn Trial.add_parts(edit self) {
  for page, cells in copy ledger_of(@heap).space.live.pages {
    for cell in cell_set.cells_in(page, cells) {
      Header { stamp, refs, words, .. } = Header.decode(memory_of(@heap).peek(cell))
      ref = ref_from(Link { cell: u32(cell), stamp: Stamp(stamp) })
      if not @graph.has(ref) {
        @graph[ref] = Node { ..Node.blank(Shape { refs, words }), is_part: true }
      }
    }
  }
}

// The node that holds one of an object's slots, and the slot's index among its references or words.
fn Trial.find_slot(self, ref: Ref, slot: Int) -> (Ref, Int) {
  node = @graph[ref]
  (holder, at) = if node.whole is none {
    (ref, slot)
  } else {
    (node.refs[slot / 511] else panic("a spine has all its parts"), slot % 511)
  }

  (holder, if at < @graph[holder].refs.size { at } else { at - @graph[holder].refs.size })
}

fn Trial.change_object(edit self) {
  ref = @pick()
  target = if @rng.below(4) == 0 { none } else { some(@pick()) }
  shape = @graph[ref].shape()
  match @rng.below(6) {
    0 if @graph[ref].roots > 0 => {
      @heap.unroot(ref)
      @graph[ref].roots -= 1
    }
    1 if @rng.below(3) == 0 => {
      @heap.root(ref)
      @graph[ref].roots += 1
      @revive(ref)
    }
    2 if shape.words > 0 => {
      (index, word) = (@rng.below(shape.words), u64(@rng.below(1 << 62)))
      (holder, at) = @find_slot(ref, shape.refs + index)
      @graph[holder].words[at] = word
      @heap.set_word(ref, index, word)
    }
    else => if shape.refs > 0 {
      // Some writes go to the last slot, so that even a large object's get overwritten.
      index = if @rng.below(4) == 0 { shape.refs - 1 } else { @rng.below(shape.refs) }
      (holder, at) = @find_slot(ref, index)
      @graph[holder].refs[at] = target
      @heap.set_ref(ref, index, target)
      if target is some(to) { @revive(to) }
    }
  }
}

// A pass needn't free garbage that's been rooted or linked to since its start.
fn Trial.revive(edit self, ref: Ref) {
  if edit @promise is some(promise) {
    promise.garbage = promise.garbage.difference(reachable(@graph, [ref]))
  }
}

fn Trial.rooted(self) -> Set<Ref> {
  reachable(@graph, @graph.keys().filter(ref => @graph[ref].roots > 0))
}

fn Trial.step(edit self) {
  (before, states) = (@heap.stats(), page_states(@heap))
  var promise = @promise.take() else Promise {
    garbage: Set.of(@graph.keys()).difference(@rooted()),
    faults: before.objects + before.resident_pages + before.swapped_pages,
  }

  budget = Budget([0, 1, 1, 1, 2, 5][@rng.below(6)])
  is_under_way = @heap.step(budget)
  faults = @heap.stats().faults - before.faults
  promise.faults -= faults
  expect promise.faults >= 0 and if is_under_way { faults == budget } else { faults <= budget }

  // Each page in swap that has given up a bookmark must have returned to do so.
  expect @follow_sweep().count(page => states[page] is :swapped) <= faults
  @check_what_is_there()
  if is_under_way {
    @promise = promise
    return
  }

  expect not @graph.any((ref, node) => node.is_gone or promise.garbage.has(ref))
  for page, state in page_states(@heap) { expect state is not :swapped or @holds_objects(page) }
}

// Copies to the graph what a step has declared gone, unlinked and freed. Returns the pages that no
// longer point at something on another.
fn Trial.follow_sweep(edit self) -> Set<Int> {
  var pages = Set<Int>()
  live = ledger_of(@heap).space.live
  for ref in @graph.keys() {
    cell = cell_of(ref)
    edit node = @graph[ref]
    if @heap.has(ref) { continue }
    node.is_gone = true
    for at, edit slot in node.refs {
      if live.has(cell) and memory_of(@heap).peek(cell + 1 + at) != null { continue }
      if slot.take() is some(to) and page_of(cell_of(to)) != page_of(cell) {
        pages.add(page_of(cell))
      }
    }
  }

  @graph.retain((ref, _) => live.has(cell_of(ref)))
  pages
}

// What's rooted or said to be there is whole, and even garbage that's gone points at nothing freed.
fn Trial.check_what_is_there(self) {
  expect @heap.stats().objects == @graph.size
  for ref, node in @graph {
    expect @heap.has(ref) != node.is_gone
    expect node.refs.filter_map(target => target).all(target => @graph.has(target))
  }

  held = @graph.keys().filter(ref => @graph[ref].roots > 0 or @heap.has(ref))
  expect reachable(@graph, held).all(ref => @heap.has(ref))
  @check_free_cells()
}

// Just the pages of the object and its parts leave.
fn Trial.shelve(edit self) {
  ref = @pick()
  parts = if @graph[ref].whole is none { [] } else { @graph[ref].refs.filter_map(part => part) }
  leaving = (parts + [ref]).filter(part => @is_in_ram(part))
  pages = Set.of(leaving.map(part => page_of(cell_of(part))))
  (before, states) = (@heap.stats(), page_states(@heap))
  @heap.shelve(ref)
  for page, state in page_states(@heap) {
    expect (state is :swapped) == (states[page] is :swapped or pages.has(page))
  }

  after = @heap.stats()
  expect after.faults == before.faults and after.swap_outs == before.swap_outs + pages.size
  @check_what_is_there()
}

fn Trial.check_contents(edit self, ref: Ref) {
  shape = @graph[ref].shape()
  for slot in 0..shape.refs + shape.words {
    (holder, at) = @find_slot(ref, slot)
    if slot < shape.refs {
      expect @heap.get_ref(ref, slot) == @graph[holder].refs[at]
    } else {
      expect @heap.get_word(ref, slot - shape.refs) == @graph[holder].words[at]
    }
  }
}

fn Trial.collect(edit self, fully: Bool) {
  is_routine = not fully and ledger_of(@heap).marking is :bookmarking
  survivors = reachable(@graph, @graph.keys().filter(ref => {
    @graph[ref].roots > 0 or (is_routine and not @is_in_ram(ref))
  }))

  before = (page_states(@heap), memory_of(@heap).traffic)
  bookmarks = Map.of(survivors.keys(), ref => (ref, @bookmarks(ref)))
  if fully { @heap.collect_fully() } else { @heap.collect() }
  if is_routine {
    expect bookmarks.all((ref, count) => @bookmarks(ref) == count)
  }

  if is_routine {
    expect (page_states(@heap), memory_of(@heap).traffic) == before
  }

  if fully { @promise = none }
  for ref, node in @graph {
    expect @heap.has(ref) == (survivors.has(ref) and not node.is_gone)
  }

  @graph.retain((ref, _) => survivors.has(ref))
  expect @heap.stats().objects == @graph.size
  @check_free_cells()
}

// A count that's left on a free cell would pass to whatever takes its place, at any size.
fn Trial.check_free_cells(self) {
  ledger = ledger_of(@heap)
  for page in 0..memory_of(@heap).page_count() {
    size = ledger.space.cell_size(page)
    for index in 0..512 / size {
      cell = Cell(page * 512 + index * size)
      expect ledger.space.live.has(cell) or ledger.bookmarks(cell, memory_of(@heap)) == 0
    }
  }
}

fn Trial.check_bookmarks(self) {
  var counts = Map<Ref, Int>()
  for ref, node in @graph {
    if @is_in_ram(ref) or ledger_of(@heap).marking is :ordinary { continue }
    for target in node.refs.filter_map(target => target) {
      if page_of(cell_of(target)) != page_of(cell_of(ref)) { counts.increment(target) }
    }
  }

  for ref, _ in @graph { expect @bookmarks(ref) == (counts.get(ref) else 0) }
}

fn Trial.holds_objects(self, page: Int) -> Bool {
  @graph.any((ref, _) => page_of(cell_of(ref)) == page)
}

fn Trial.empty_pages(self) -> List<u32> {
  memory_of(@heap).frames.filter(page => not @holds_objects(page))
}

fn Trial.take_turn(edit self) {
  if @graph.is_empty() { return @allocate() }
  if @step_percent > 0 and @rng.below(100) < @step_percent { return @step() }
  match @rng.below(100) {
    0 => @collect(fully: true)
    1..=5 => @collect(fully: false)
    6..=9 => @heap.set_ram_pages(1 + @rng.below(10))
    _ if @objects().is_empty() => @allocate()
    choice if choice >= 100 - @shelve_percent => @shelve()
    10..=14 => @check_contents(@pick())
    15..=39 => @allocate()
    else => @change_object()
  }
}

fn Trial.run(edit self, turns: Int) {
  for _ in 0..turns {
    (before, empty_pages) = (@heap.stats(), @empty_pages())
    @take_turn()
    @check_bookmarks()
    after = @heap.stats()
    if after.swap_outs > before.swap_outs {
      // A large object's first parts may use up the empty pages.
      taken = empty_pages.count(page => {
        @graph.any((ref, node) => node.is_part and page_of(cell_of(ref)) == page)
      })

      expect after.empty_pages_offered - before.empty_pages_offered >= empty_pages.size - taken
    }
  }

  for ref in @objects() { @check_contents(ref) }
}

fn Trial.new(seed: Int, heap_pages: PageCount, marking: Marking, shapes: [(Size, Size)]) -> Trial {
  Trial {
    heap: Heap.new(4, heap_pages, marking),
    rng: random.new(seed),
    shapes: shapes.map(((refs, words)) => Shape { refs, words }),
  }
}

test "a random program keeps every rule, on either kind of heap" (seed: Int, is_tight: Bool) {
  shapes: List<(Size, Size)> = [(0, 0), (1, 0), (2, 1), (3, 100), (2, 200), (4, 507)]
  var trial = Trial.new(seed, if is_tight { 6 } else { 1000 }, each(Marking.all), shapes)
  set_pages_per_region(edit trial.heap, each(1, 100))
  trial.run(500)
}

test "a random program with large objects keeps every rule" (seed: Int, is_tight: Bool) {
  shapes: List<(Size, Size)> = [
    (1, 0),
    (1, 0),
    (2, 1),
    (6, 40),
    (3, 100),
    (5, 200),
    (515, 0),
    (3, 1100),
  ]
  var trial = Trial.new(seed, if is_tight { 12 } else { 1000 }, each(Marking.all), shapes)
  set_pages_per_region(edit trial.heap, each(1, 3, 100))
  trial.run(200)
}

test "a random program keeps every rule between the steps of its passes" (
  seed: Int,
  is_tight: Bool,
) {
  shapes: List<(Size, Size)> = [
    (1, 0),
    (2, 1),
    (3, 100),
    (2, 200),
    (2, 400),
    each((1, 400), (3, 600)),
  ]
  var trial = Trial.new(seed, if is_tight { 12 } else { 1000 }, :bookmarking, shapes)
  set_pages_per_region(edit trial.heap, 2)
  trial.step_percent = each(3, 15)
  trial.run(600)
}

test "a random program that shelves keeps every rule" (seed: Int, is_tight: Bool) {
  shapes: List<(Size, Size)> = [(1, 0), (2, 3), (3, 100), (2, 400), (515, 0), (3, 1100)]
  marking = each(Marking.all)
  var trial = Trial.new(seed, if is_tight { 12 } else { 1000 }, marking, shapes)
  trial.shelve_percent = 10
  if marking is :bookmarking { trial.step_percent = 15 }
  trial.run(400)
}
