// Compares bookmarking with ordinary marking, on a workload of your own.

pub module

import parallel
import ./bookmark { Heap, Marking, PageCount, Stats }
import ./heap/memory { max_pages }

pub data Report { bookmarking: Stats, ordinary: Stats }

// Runs the workload once on a new heap of each kind, both at once if there are cores for it. It's
// pure, so neither run can change what the other does. A run that returns or fails with a heap of
// the other kind in place of its own is a panic.
pub fn compare<E>(
  ram_pages: PageCount,
  workload: pure fn(edit Heap) fails E,
  heap_pages: PageCount = max_pages,
) -> Report fails E {
  (bookmarking, ordinary) = parallel.both_complete(
    () => run(Heap.new(ram_pages, heap_pages, :bookmarking), workload),
    () => run(Heap.new(ram_pages, heap_pages, :ordinary), workload),
  )

  Report { bookmarking, ordinary }
}

fn run<E>(take heap: Heap, workload: pure fn(edit Heap) fails E) -> Stats fails E {
  given = heap.marking()
  workload(edit heap) catch e {
    check_marking(heap, given)
    fail e
  }

  check_marking(heap, given)
  heap.stats()
}

fn check_marking(heap: Heap, given: Marking) {
  if heap.marking() != given {
    panic("the workload ended with a heap of the other marking than it was given")
  }
}

pub Report is Shown {
  fn text(self) -> Text {
    [
      row("", "bookmarking", "ordinary"),
      @figure("collections", stats => stats.collections),
      @figure("passes", stats => stats.passes),
      @figure("page faults", stats => stats.faults),
      @figure("  in collections", stats => stats.collection_faults),
      @figure("  in passes", stats => stats.pass_faults),
      @figure(
        "  in the program",
        stats => stats.faults - stats.collection_faults - stats.pass_faults,
      ),
      @figure("pages written to swap", stats => stats.swap_outs),
      @figure("empty pages offered", stats => stats.empty_pages_offered),
      @figure("pages left in swap", stats => stats.swapped_pages),
      @figure("objects left", stats => stats.objects),
    ].join("\n")
  }
}

fn Report.figure(self, label: Str, of: fn(Stats) -> Int) -> Text {
  row(label, of(@bookmarking).with_commas(), of(@ordinary).with_commas())
}

fn row(label: Str, bookmarking: Str, ordinary: Str) -> Text {
  "{label.pad_end(21)} {bookmarking.pad_start(12)} {ordinary.pad_start(12)}"
}
