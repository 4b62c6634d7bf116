// A heap that was once large has to be about as quick as one that never was.
import bookmark { Heap, Marking, Ref }
import random
import unix

const gibibyte_words = 1 << 27

// This is processor time, in microseconds, so other programs don't add to it.
fn time_used() -> Int {
  :ok(user, system, _) = Process.resource_usage() else panic("a process can read its own usage")
  user + system
}

// The two take turns, and each is judged by its best, in case the machine is busy.
fn compare_times<E>(label: Str, once_large: fn() fails E, never_large: fn() fails E) fails E {
  var large = Int.max_value(), small = Int.max_value()
  for _ in 0..3 {
    start = time_used()
    once_large()
    middle = time_used()
    never_large()
    large = min(large, middle - start)
    small = min(small, time_used() - middle)
  }

  Console.print("{label}: {large} us against {small}")
  if large > 3 * small { panic("the heap's past size has made it slow") }
}

type Server { heap: Heap, inbox: Ref, shelves: Bool }

fn Server.new(dead_words: Size, keeps_last_page: Bool, shelves: Bool) -> Server {
  var heap = Heap.new(ram_pages: 64)
  inbox = heap.allocate(refs: 1000)
  heap.root(inbox)
  _ = heap.allocate(words: dead_words)
  if keeps_last_page { heap.root(heap.allocate(words: 400)) }
  heap.collect_fully()
  Server { heap, inbox, shelves }
}

fn Server.serve(edit self) {
  for number in 0..1_000_000 {
    message = @heap.allocate(words: 31)
    @heap.set_ref(@inbox, number % 1000, message)
    if @shelves { @heap.shelve(message) }
    @heap.collect_if_due()
    @heap.step_if_due(8)
  }
}

fn check_figures() {
  var server = Server.new(gibibyte_words, keeps_last_page: false, shelves: false)
  before = server.heap.stats()
  server.serve()
  after = server.heap.stats()
  if after.passes != 410 or after.faults - before.faults != 35_216 { panic("the figures changed") }
}

fn time_requests(label: Str, keeps_last_page: Bool, shelves: Bool) {
  var large = Server.new(gibibyte_words, keeps_last_page, shelves)
  var small = Server.new(1, keeps_last_page, shelves)
  compare_times(label, () => large.serve(), () => small.serve())
}

const pages_kept = 100

type Freeing = full | ordinary | pass | routine

// Makes a heap that holds a few pages of objects, and has freed the others that were made among
// them.
fn shrunk_from(pages: Size, freeing: Freeing) -> Heap {
  marking: Marking = if freeing is :ordinary { :ordinary } else { :bookmarking }
  var heap = Heap.new(if freeing is :routine { pages } else { 8 }, marking: marking)
  var blocks = List.filled_by(pages, _ => heap.allocate(words: 400)), rng = random.new(1)
  rng.shuffle(edit blocks)
  for ref in blocks[..pages_kept] { heap.root(ref) }
  match freeing {
    :full | :ordinary => heap.collect_fully()
    :pass => while heap.step(1000) {}
    :routine => heap.collect()
  }

  heap.set_ram_pages(8)
  heap
}

type Work = full | pass | canceled_pass | routine_and_full

fn repeat(work: Work, edit heap: Heap) {
  for _ in 0..5000 {
    _ = heap.allocate(words: 2000)
    if work is :canceled_pass { heap.step(1) }
    if work is :routine_and_full { heap.collect() }
    if work is :pass {
      while heap.step(8) {}
    } else {
      heap.collect_fully()
    }
  }
}

fn time_collections(freeing: Freeing) {
  var large = shrunk_from(1 << 17, freeing), small = shrunk_from(pages_kept, freeing)
  for work in Work.all {
    if freeing is :ordinary and work is not :full { continue }
    label = "{work}, once freed by {freeing}"
    compare_times(label, () => repeat(work, edit large), () => repeat(work, edit small))
  }
}

fn main() {
  for freeing in Freeing.all { time_collections(freeing) }
  check_figures()
  time_requests("requests", keeps_last_page: false, shelves: false)
  time_requests("with the last page in use", keeps_last_page: true, shelves: false)
  time_requests("with shelving", keeps_last_page: false, shelves: true)
}
