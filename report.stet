// Compares bookmarking with ordinary marking, on a workload of your own.

pub module

import parallel
import ./bookmark { Heap, Marking, PageCount, Stats }

pub data Report { bookmarking: Stats, ordinary: Stats }

// Runs the workload once on a new heap of each kind, both at once if there are cores for it. It's
// pure, so neither run can change what the other does.
pub fn compare<E>(ram_pages: PageCount, workload: pure fn(edit Heap) fails E) -> Report fails E {
  (bookmarking, ordinary) = parallel.both_complete(
    () => run(ram_pages, :bookmarking, workload),
    () => run(ram_pages, :ordinary, workload),
  )

  Report { bookmarking, ordinary }
}

fn run<E>(ram_pages: PageCount, marking: Marking, workload: pure fn(edit Heap) fails E) -> Stats
    fails E {
  var heap = Heap.new(ram_pages, marking: marking)
  workload(edit heap)
  heap.stats()
}

pub Report is Shown {
  fn text(self) -> Text {
    [
      row("", "bookmarking", "ordinary"),
      @figure("collections", stats => stats.collections),
      @figure("passes", stats => stats.passes),
      @figure("page faults", stats => stats.faults),
      @figure("  in collections", stats => stats.collection_faults),
      @figure("  in passes", stats => stats.pass_faults),
      @figure(
        "  in the program",
        stats => stats.faults - stats.collection_faults - stats.pass_faults,
      ),
      @figure("pages written to swap", stats => stats.swap_outs),
      @figure("empty pages offered", stats => stats.empty_pages_offered),
      @figure("pages left in swap", stats => stats.swapped_pages),
      @figure("objects left", stats => stats.objects),
    ].join("\n")
  }
}

fn Report.figure(self, label: Str, of: fn(Stats) -> Int) -> Text {
  row(label, of(@bookmarking).with_commas(), of(@ordinary).with_commas())
}

fn row(label: Str, bookmarking: Str, ordinary: Str) -> Text {
  "{label.pad_end(21)} {bookmarking.pad_start(12)} {ordinary.pad_start(12)}"
}
