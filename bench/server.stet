// Times a long-running server whose heap has outgrown its RAM: 1 GiB of lists and trees in 256 MiB,
// and ten million requests. The figures go to standard output and the times to the log, so two
// builds can be compared.
import bookmark { Heap, PageCount, Ref }
import random
import bookmark/report

const table_count = 3

// A list or a tree has eight objects on average, and one shared object is made with most of them.
const structures = 900_000
const requests = 10_000_000
const ram_pages = 65_536

// How many requests a session stays rooted for.
const session_length = 1000

// The load is divided by `divisor`. The hot tenth of each table is its start, or else every tenth
// entry, which leaves no page cold.
data Load { divisor: Int, is_scattered: Bool }

fn Load.ram_pages(self) -> PageCount { PageCount(ram_pages / @divisor) }
fn Load.table_size(self) -> Size { Size(structures / table_count / @divisor) }

type Server {
  load: Load,
  rng: random.Rng,
  tables: List<Ref> = [],
  sessions: Deque<Ref> = Deque(),
  checksum: u64 = 0,
}

// Makes an object of up to 32 slots, and fills in a quarter of its words.
fn Server.new_object(edit self, edit heap: Heap, refs: Size) -> Ref {
  words = Size(1 + @rng.below(32 - refs))
  object = heap.allocate(refs, words)
  for index in 0..words by 4 { heap.set_word(object, index, @rng.next()) }
  object
}

// A node's first reference may lead to a shared object, and the others lead to its children.
fn Server.new_node(edit self, edit heap: Heap, children: Size, shared: [Ref]) -> Ref {
  node = @new_object(edit heap, 1 + children)
  if @rng.below(2) == 0 { heap.set_ref(node, 0, @rng.choice(shared)) }
  node
}

fn Server.new_list(edit self, edit heap: Heap, size: Int, shared: [Ref]) -> Ref? {
  var head: Ref? = none
  for _ in 0..size {
    node = @new_node(edit heap, 1, shared)
    heap.set_ref(node, 1, replace(edit head, node))
  }

  head
}

fn Server.new_tree(edit self, edit heap: Heap, size: Int, shared: [Ref]) -> Ref? {
  max_depth 8

  if size == 0 { return none }
  node = @new_node(edit heap, 2, shared)
  heap.set_ref(node, 1, @new_tree(edit heap, size / 2, shared))
  heap.set_ref(node, 2, @new_tree(edit heap, (size - 1) / 2, shared))
  node
}

fn Server.build(edit self, edit heap: Heap) {
  for _ in 0..table_count {
    entries = heap.allocate(refs: @load.table_size())
    heap.root(entries)
    @tables.push(entries)
  }

  // The latest shared objects stay rooted while the nodes that point at them are made.
  var shared = List<Ref>()
  for index in 0..@load.table_size() {
    for entries in copy @tables {
      if @rng.below(9) > 0 {
        object = @new_object(edit heap, 1)
        heap.root(object)
        if shared.size < 4000 / @load.divisor + 1 {
          shared.push(object)
        } else {
          heap.unroot(replace(edit shared[@rng.below(shared.size)], object))
        }

        if @rng.below(4000) == 0 {
          heap.set_ref(object, 0, heap.allocate(words: Size(@rng.between(1024, 8192))))
        }
      }

      size = 4 + @rng.below(9)
      heap.set_ref(
        entries,
        index,
        if @rng.below(2) == 0 {
          @new_list(edit heap, size, shared)
        } else {
          @new_tree(edit heap, size, shared)
        },
      )

      heap.collect_if_due()
    }
  }

  for object in shared { heap.unroot(object) }
}

fn Server.pick_index(edit self) -> Int {
  if @rng.below(10) == 0 { return @rng.below(@load.table_size()) }
  hot = @rng.below(@load.table_size() / 10)
  if @load.is_scattered { hot * 10 } else { hot }
}

// Uses the first two nodes of a list or a tree, and now and then replaces the second.
fn Server.visit(edit self, edit heap: Heap) -> Ref {
  entries = @tables[@rng.below(table_count)]
  head = heap.get_ref(entries, @pick_index()) else panic("every entry is filled in")
  child = heap.get_ref(head, 1) else panic("every structure has four nodes or more")
  word = heap.get_word(head, 0) +% heap.get_word(child, 0)
  @checksum = @checksum.rotate_left(1) ^ word
  match @rng.below(100) {
    0 => {
      refs = heap.shape(child).refs
      heir = @new_object(edit heap, refs)
      for index in 0..refs { heap.set_ref(heir, index, heap.get_ref(child, index)) }
      heap.set_ref(head, 1, heir)
    }
    1..=10 => heap.set_ref(head, 0, heap.get_ref(child, 0))
    else => heap.set_word(child, 0, word)
  }

  head
}

fn Server.serve_one(edit self, edit heap: Heap) {
  var session = @visit(edit heap)
  _ = @visit(edit heap)
  for _ in 0..2 + @rng.below(3) {
    scratch = @new_object(edit heap, 1)
    heap.set_ref(scratch, 0, replace(edit session, scratch))
  }

  heap.root(session)
  @sessions.push_back(session)
  if @sessions.size > session_length and @sessions.pop_front() is some(oldest) {
    heap.unroot(oldest)
  }

  heap.collect_if_due()
}

fn Server.serve(edit self, edit heap: Heap) {
  count = requests / @load.divisor
  ram = @load.ram_pages()
  for request in 0..count {
    if request % (count / 10) == 0 {
      is_squeezed = request / (count / 10) % 2 == 1
      heap.set_ram_pages(if is_squeezed { ram - ram / 4 } else { ram })
    }

    if request % 10_000 == 0 { @checksum +%= u64(heap.stats().swapped_pages) }
    @serve_one(edit heap)
  }
}

fn Server.new(load: Load) -> Server { Server { load, rng: random.new(1) } }

fn time<E>(label: Str, work: fn() fails E) fails E {
  start = Clock.monotonic()
  work()
  Log.line("{label}: {(Clock.monotonic() - start).ms()} ms")
}

fn run(load: Load) {
  var heap = Heap.new(load.ram_pages()), server = Server.new(load)
  time("build", () => server.build(edit heap))
  Console.print("{heap.stats()}")
  time("serve", () => server.serve(edit heap))
  Console.print("{heap.stats()}")
  time("collect fully", () => heap.collect_fully())
  Console.print("{heap.stats()}\nchecksum {server.checksum}")
}

fn compare(load: Load) -> report.Report {
  report.compare(load.ram_pages(), (edit heap) => {
    var server = Server.new(load)
    server.build(edit heap)
    server.serve(edit heap)
    heap.collect_fully()
  })
}

type Divisor = Int where 1 <= it <= 1000

fn chosen_load() -> Load? {
  match Env.args() {
    [] => Load { divisor: 1, is_scattered: false }
    [divisor] => Load { divisor: try Divisor.of(try divisor.to_int()), is_scattered: false }
    [divisor, "scattered"] => Load {
      divisor: try Divisor.of(try divisor.to_int()),
      is_scattered: true,
    }
    else => none
  }
}

fn main() -> u8 {
  load = chosen_load() else {
    Log.line("usage: server [DIVISOR, from 1 to 1000 [scattered]]")
    return 2
  }

  run(load)
  time("report", () => Console.print("{compare(Load { ..load, divisor: load.divisor * 10 })}"))
  0
}
