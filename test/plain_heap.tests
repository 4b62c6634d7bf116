// A slow model of the whole heap, which is written for clarity alone. It makes the same choice of
// cell, victim and empty page at every step, so the real heap has to match each of its figures.
// It shares no code with the real one, and keeps no bookmarks, but counts them afresh when asked.

// An object is known by its address. A spine has the shape of the whole as its two words.
data Object { refs: List<Int?>, words: List<u64>, is_spine: Bool = false, roots: Int = 0 }

type Place = unmapped | resident | swapped
type Pool = unmapped | empty | full | open(Int) | open_in_swap(Int)

data Page {
  place: Place = :unmapped,
  pool: Pool = :unmapped,
  cell_size: Int = 512,
  was_used: Bool = false,
  cells: List<Int> = [],
}

// A pass suspects every object that was there at its start, until it finds a use for it. Once it
// has listed the pages to sweep, those that it still suspects are gone.
data Pass { suspects: Set<Int>, waiting: List<Int>, unswept: List<Int>? = none }

pub type PlainHeap {
  ram_pages: Int,
  heap_pages: Int,
  is_ordinary: Bool,
  objects: Map<Int, Object> = Map(),
  pages: List<Page> = [],
  pools: Map<Pool, List<Int>> = Map(),
  frames: List<Int> = [],
  hand: Int = 0,
  words_since_collection: Int = 0,
  has_refused: Bool = false,
  faults: Int = 0,
  swap_outs: Int = 0,
  offers: Int = 0,
  collections: Int = 0,
  collection_faults: Int = 0,
  pass: Pass? = none,
  passes: Int = 0,
  pass_faults: Int = 0,
  left_in_swap: Int = 0,
  wants_pass: Bool = false,
}

pub type NoRoom {}

pub fn PlainHeap.new(ram_pages: Int, heap_pages: Int, is_ordinary: Bool) -> PlainHeap {
  PlainHeap { ram_pages, heap_pages, is_ordinary }
}

// The fields of `Stats`, in order.
pub fn PlainHeap.figures(self) -> List<Int> {
  [
    @faults,
    @swap_outs,
    @offers,
    @collections,
    @collection_faults,
    @passes,
    @pass_faults,
    @objects.size,
    @frames.size,
    @swapped().size,
  ]
}

pub fn PlainHeap.has(self, cell: Int) -> Bool {
  is_gone = @pass is some(pass) and pass.unswept is not none and pass.suspects.has(cell)
  @objects.has(cell) and not is_gone
}

pub fn PlainHeap.is_resident(self, cell: Int) -> Bool { @pages[cell / 512].place is :resident }

pub fn PlainHeap.add_roots(edit self, cell: Int, change: Int) {
  @objects[cell].roots += change
  if change > 0 { @spare(cell) }
}

pub fn PlainHeap.bookmarks(self) -> Map<Int, Int> {
  var counts = Map<Int, Int>()
  for cell, object in @objects {
    if @is_ordinary or @is_resident(cell) { continue }
    for target in object.refs.filter_map(target => target) {
      if target / 512 != cell / 512 { counts.increment(target) }
    }
  }

  counts
}

// A large object is tried on a copy, so that a refusal leaves none of its parts.
pub fn PlainHeap.allocate(edit self, refs: Int, words: Int) -> Int fails NoRoom {
  {
    if refs + words > 511 {
      var trial = copy self
      _ = trial.build(refs, words, 0)
    }

    @build(refs, words, 0)
  } catch e {
    // If a new heap refuses it too, that's the failure, and nothing comes due.
    var new = PlainHeap.new(@ram_pages, @heap_pages, @is_ordinary)
    _ = new.build(refs, words, 0)
    @has_refused = true
    @wants_pass = true
    fail e
  }
}

fn PlainHeap.build(edit self, refs: Int, words: Int, depth: Int) -> Int fails NoRoom {
  slots = refs + words
  if slots <= 511 {
    return @place(Object { refs: List.filled(refs, none), words: List.filled(words, 0) }, depth)
  }

  part_slots = part_slots_for(slots)
  var parts = List<Int?>()
  for start in 0..slots by part_slots {
    size = min(part_slots, slots - start)
    part_refs = (refs - start).clamp(0, size)
    parts.push(@build(part_refs, size - part_refs, depth + 1))
  }

  @place(Object { refs: parts, words: [u64(refs), u64(words)], is_spine: true }, depth)
}

pub fn PlainHeap.get_ref(edit self, cell: Int, index: Int) -> Int? {
  (part, slot) = @find_slot(cell, index)
  @objects[part].refs[slot]
}

pub fn PlainHeap.set_ref(edit self, cell: Int, index: Int, target: Int?) {
  (part, slot) = @find_slot(cell, index)
  @objects[part].refs[slot] = target
  if target is some(to) { @spare(to) }
}

// A word's slot counts the object's references too.
pub fn PlainHeap.get_word(edit self, cell: Int, object_slot: Int) -> u64 {
  (part, slot) = @find_slot(cell, object_slot)
  @objects[part].words[slot - @objects[part].refs.size]
}

pub fn PlainHeap.set_word(edit self, cell: Int, object_slot: Int, word: u64) {
  (part, slot) = @find_slot(cell, object_slot)
  edit object = @objects[part]
  object.words[slot - object.refs.size] = word
}

pub fn PlainHeap.set_ram_pages(edit self, ram_pages: Int) {
  @ram_pages = ram_pages
  while @frames.size > ram_pages { @remove_frame(@vacate_frame()) }
}

pub fn PlainHeap.shelve(edit self, whole: Int) {
  for cell in @cells_of(whole).filter(cell => @is_resident(cell)) {
    while @last_in(:empty) is some(empty) { @remove_frame(@evict(empty)) }
    if @is_resident(cell) { @remove_frame(@evict(cell / 512)) }
  }
}

// An object and all its parts.
fn PlainHeap.cells_of(self, cell: Int) -> List<Int> {
  if not @objects[cell].is_spine { return [cell] }
  [cell] + @objects[cell].refs.filter_map(part => part).flat_map(part => @cells_of(part))
}

pub fn PlainHeap.collect_if_due(edit self) {
  if @has_refused or @words_since_collection >= min(@ram_pages, @heap_pages) * 128 { @collect() }
}

pub fn PlainHeap.collect(edit self) {
  if @is_ordinary { return @collect_fully() }
  var waiting = @roots() + @bookmarks().keys(), marked = Set<Int>()
  while waiting.pop() is some(cell) {
    if marked.has(cell) or not @is_resident(cell) { continue }
    marked.add(cell)
    @touch(cell / 512)
    waiting.append(@objects[cell].refs.filter_map(target => target))
  }

  for page in copy @frames { @sweep(page, marked) }
  @count_collection()
}

pub fn PlainHeap.collect_fully(edit self) {
  faults_before = @faults
  var waiting = @roots(), marked = Set.of(@roots())
  while waiting.pop() is some(cell) {
    @touch(cell / 512)
    for target in @objects[cell].refs.filter_map(target => target) {
      if not marked.has(target) { waiting.push(target) }
      marked.add(target)
    }
  }

  if not @is_ordinary { @unlink_garbage(marked) }
  @sweep_all(marked)
  @collection_faults += @faults - faults_before
  @count_collection()
  @pass = none
  @wants_pass = false
  @left_in_swap = @swapped().size
}

pub fn PlainHeap.step_if_due(edit self, budget: Int) -> Bool {
  swapped = @swapped().size
  has_grown = swapped >= @ram_pages and swapped >= 2 * @left_in_swap
  (@pass is not none or has_grown or (swapped > 0 and @wants_pass)) and @step(budget)
}

pub fn PlainHeap.step(edit self, budget: Int) -> Bool {
  if @is_ordinary { return false }
  if @pass is none {
    @pass = Pass { suspects: Set.of(@objects.keys()), waiting: [] }
    @wants_pass = false
    for root in @roots() { @spare(root) }
  }

  faults_before = @faults
  is_over = @search(faults_before + budget) and @take_apart(faults_before + budget)
  @pass_faults += @faults - faults_before
  if not is_over { return true }
  @sweep_all(Set.of(@objects.keys().filter(cell => @has(cell))))
  @pass = none
  @passes += 1
  @left_in_swap = @swapped().size
  false
}

fn PlainHeap.current_pass(self) -> edit Pass { @pass else panic("a pass is under way") }

fn PlainHeap.spare(edit self, cell: Int) {
  if edit @pass is some(pass) and pass.suspects.has(cell) {
    pass.suspects.swap_remove(cell)
    pass.waiting.push(cell)
  }
}

// These three return false sooner than take the count of faults past a limit.

fn PlainHeap.search(edit self, limit: Int) -> Bool {
  while @current_pass().waiting.last() is some(cell) {
    if @objects.has(cell) and not @try_touch(cell / 512, limit) { return false }
    _ = @current_pass().waiting.pop()
    if not @objects.has(cell) { continue }
    for target in @objects[cell].refs.filter_map(target => target) { @spare(target) }
  }

  true
}

fn PlainHeap.take_apart(edit self, limit: Int) -> Bool {
  if @current_pass().unswept is none {
    @current_pass().unswept = @swapped()
    @release(@frames.filter(page => not @gone_on(page).is_empty()))
  }

  pages = copy (@current_pass().unswept else [])
  for at, page in pages {
    if not @gone_on(page).is_empty() {
      if not @try_touch(page, limit) { return false }
      @release([page])
    }

    @current_pass().unswept = copy pages[at + 1..]
  }

  true
}

fn PlainHeap.try_touch(edit self, page: Int, limit: Int) -> Bool {
  if @pages[page].place is :swapped and @faults == limit { return false }
  @touch(page)
  true
}

// Clears the references of what's gone from some resident pages, and frees what nothing points at.
fn PlainHeap.release(edit self, pages: [Int]) {
  for page in pages {
    @touch(page)
    for cell in @gone_on(page) { @objects[cell].refs.fill(none) }
  }

  var kept = Set.of(@objects.keys().filter(cell => @has(cell)))
  for _, object in @objects { kept.extend(object.refs.filter_map(target => target)) }
  for page in pages { @sweep(page, kept) }
}

fn PlainHeap.gone_on(self, page: Int) -> List<Int> {
  @pages[page].cells.filter(cell => not @has(cell))
}

fn PlainHeap.sweep_all(edit self, survivors: Set<Int>) {
  for page in 0..@pages.size {
    @sweep(page, survivors)
    if @pages[page].pool is :unmapped { @pages[page].place = :unmapped }
  }
}

fn PlainHeap.swapped(self) -> List<Int> {
  List.filled_by(@pages.size, page => page).filter(page => @pages[page].place is :swapped)
}

fn PlainHeap.unlink_garbage(edit self, marked: Set<Int>) {
  for page in @frames + @swapped() {
    garbage = @pages[page].cells.filter(cell => not marked.has(cell))
    if garbage.is_empty() { continue }
    @touch(page)
    for cell in garbage { @objects[cell].refs.fill(none) }
    @sweep(page, marked.union(Set.of(@bookmarks().keys())))
  }
}

fn PlainHeap.roots(self) -> List<Int> {
  @objects.keys().filter(cell => @objects[cell].roots > 0).sorted()
}

fn PlainHeap.count_collection(edit self) {
  @collections += 1
  @words_since_collection = 0
  @has_refused = false
}

fn PlainHeap.sweep(edit self, page: Int, survivors: Set<Int>) {
  for cell in @pages[page].cells.filter(cell => not survivors.has(cell)) {
    @objects.swap_remove(cell)
  }

  @pages[page].cells.retain(cell => survivors.has(cell))
  @refile(page)
}

fn part_slots_for(slots: Int) -> Int {
  var part = 511
  while part * 509 < slots { part *= 509 }
  part
}

fn PlainHeap.find_slot(edit self, whole: Int, object_slot: Int) -> (Int, Int) {
  var cell = whole, slot = object_slot
  loop {
    @touch(cell / 512)
    object = @objects[cell]
    if not object.is_spine { return (cell, slot) }
    part_slots = part_slots_for(Int(object.words[0] + object.words[1]))
    cell = object.refs[slot / part_slots] else panic("a spine has all its parts")
    slot %= part_slots
  }
}

fn PlainHeap.place(edit self, take object: Object, depth: Int) -> Int fails NoRoom {
  cells_per_page = 512 / (1 + object.refs.size + object.words.size).round_up(2)
  size = 512 / cells_per_page / 2 * 2
  page = @page_with_room(size, depth)
  @touch(page)
  var cell = page * 512
  while @objects.has(cell) { cell += size }
  @objects[cell] = object
  if edit @pass is some(pass) { pass.suspects.swap_remove(cell) }
  @pages[page].cells.push(cell)
  @pages[page].cell_size = size
  if @pages[page].cells.size == 1 or @pages[page].cells.size == 512 / size { @refile(page) }
  @words_since_collection += size
  cell
}

fn PlainHeap.pages_left(self) -> Int {
  @heap_pages - @pages.count(page => not page.cells.is_empty())
}

// A part leaves a page for each spine above it, if it can.
fn PlainHeap.page_with_room(edit self, size: Int, depth: Int) -> Int fails NoRoom {
  open = @last_in(:open(size)) else @last_in(:open_in_swap(size))
  if open is some(page) and @pages_left() <= depth { return page }
  if (@last_in(:open(size)) else @last_in(:empty) else @last_in(:unmapped)) is some(page) {
    return page
  }

  if @pages.size == @heap_pages { return @last_in(:open_in_swap(size)) else fail NoRoom {} }
  @pools.get_or_insert(:unmapped, []).push(@pages.size)
  @pages.push(Page {})
  @pages.size - 1
}

fn PlainHeap.last_in(self, pool: Pool) -> Int? {
  pages = try @pools.get(pool)
  try pages.last()
}

fn PlainHeap.refile(edit self, page: Int) {
  entry = copy @pages[page]
  position = @pools[entry.pool].find(page) else panic("a page is in its pool")
  _ = @pools[entry.pool].swap_remove(position)
  pool: Pool = match (entry.cells.size, entry.place) {
    (0, :resident) => :empty
    (0, _) => :unmapped
    (count, _) if count == 512 / entry.cell_size => :full
    (_, :resident) => :open(entry.cell_size)
    else => :open_in_swap(entry.cell_size)
  }

  @pages[page].pool = pool
  @pools.get_or_insert(pool, []).push(page)
}

fn PlainHeap.touch(edit self, page: Int) {
  if @pages[page].place is not :resident {
    if @frames.size < @ram_pages {
      @frames.push(page)
    } else {
      frame = @vacate_frame()
      @frames[frame] = page
    }

    if replace(edit @pages[page].place, :resident) is :swapped {
      @faults += 1
      @refile(page)
    }
  }

  @pages[page].was_used = true
}

fn PlainHeap.vacate_frame(edit self) -> Int {
  while replace(edit @pages[@frames[@hand]].was_used, false) { @hand = (@hand + 1) % @frames.size }
  if @last_in(:empty) is some(empty) { return @evict(empty) }
  frame = @evict(@frames[@hand])
  @hand = (@hand + 1) % @frames.size
  frame
}

fn PlainHeap.remove_frame(edit self, frame: Int) {
  _ = @frames.swap_remove(frame)
  if @hand == @frames.size { @hand = 0 }
}

// Returns the frame that the page had.
fn PlainHeap.evict(edit self, page: Int) -> Int {
  if not @pages[page].cells.is_empty() {
    @pages[page].place = :swapped
    @swap_outs += 1
  } else {
    @pages[page].place = :unmapped
    @offers += 1
  }

  @refile(page)
  @frames.find(page) else panic("a resident page has a frame")
}
