import ./bookmark { OutOfMemory }
import ./test/helpers { block, pace, panic_of, ring_of }

// With one page of RAM, each change of page is a fault, so these figures can be counted by hand.
test "the report on a chain of three pages, with RAM for one" {
  report = compare(1, (edit heap) => {
    last = block(edit heap)
    var first = copy last
    for _ in 0..2 {
      next = replace(edit first, block(edit heap))
      heap.set_ref(first, 0, next)
    }

    heap.root(first)
    for _ in 0..2 { heap.collect() }
    _ = heap.get_word(last, 0)
  })

  expect "{report}".lines() == [
    "                       bookmarking     ordinary",
    "collections                      2            2",
    "passes                           0            0",
    "page faults                      1            5",
    "  in collections                 0            5",
    "  in passes                      0            0",
    "  in the program                 1            0",
    "pages written to swap            3            7",
    "empty pages offered              0            0",
    "pages left in swap               2            2",
    "objects left                     3            3",
  ]
}

test "the report counts a pass, and doesn't blame its faults on the program" {
  report = compare(4, (edit heap) => {
    _ = ring_of(edit heap, 100)
    while heap.step(10) {}
  })

  // Each of the dead ring's 96 pages in swap returns once.
  lines = "{report}".lines()
  expect lines[..7] == [
    "                       bookmarking     ordinary",
    "collections                      0            0",
    "passes                           1            0",
    "page faults                     96            0",
    "  in collections                 0            0",
    "  in passes                     96            0",
    "  in the program                 0            0",
  ]
  expect lines.last() == "objects left                     0          100"
}

test "shelving costs both heaps the same" {
  report = compare(8, (edit heap) => {
    blocks = List.filled_by(3, _ => block(edit heap))
    for ref in blocks { heap.root(ref) }
    for ref in blocks { heap.shelve(ref) }
    for ref in blocks { _ = heap.get_word(ref, 0) }
  })

  expect "{report}".lines() == [
    "                       bookmarking     ordinary",
    "collections                      0            0",
    "passes                           0            0",
    "page faults                      3            3",
    "  in collections                 0            0",
    "  in passes                      0            0",
    "  in the program                 3            3",
    "pages written to swap            3            3",
    "empty pages offered              0            0",
    "pages left in swap               0            0",
    "objects left                     3            3",
  ]
}

test "the two are alike when nothing is swapped" {
  report = compare(8, (edit heap) => {
    heap.root(block(edit heap))
    _ = block(edit heap)
    heap.collect()
    heap.set_ram_pages(1)
  })

  expect report.bookmarking == report.ordinary
  expect report.ordinary is Stats { faults: 0, empty_pages_offered: 1, objects: 1, .. }
}

test "the report on a log that's ten times the size of RAM" {
  report = compare(16, (edit heap) => {
    log = heap.allocate(refs: 1)
    heap.root(log)
    for number in 0..10_240 {
      entry = heap.allocate(refs: 1, words: 6)
      heap.set_word(entry, 0, u64(number))
      heap.set_ref(entry, 0, heap.get_ref(log, 0))
      heap.set_ref(log, 0, entry)
      pace(edit heap)
    }
  })

  expect report.bookmarking
    is Stats { collections: 40, passes: 4, faults: 260, objects: 10_241, .. }
  expect report.ordinary is Stats { collections: 40, passes: 0, faults: 3116, objects: 10_241, .. }
  expect report.bookmarking.swapped_pages == 156
}

type GaveUp { faults: Int }

test "if both runs fail, the bookmarking one's failure is reported" {
  expect compare(1, (edit heap) => {
    for _ in 0..2 { heap.root(block(edit heap)) }
    heap.collect()
    heap.collect()
    fail GaveUp { faults: heap.stats().faults }
  }) fails GaveUp { faults: 0 }
}

fn keep_blocks(edit heap: Heap) {
  for _ in 0..100 {
    heap.root(block(edit heap))
    heap.collect_if_due()
  }
}

test "both heaps get the limit, which by default is the largest" {
  for report in [compare(4, keep_blocks), compare(4, keep_blocks, heap_pages: 1000)] {
    expect "{report}".lines().has("page faults                      0        4,938")
  }

  expect compare(4, keep_blocks, heap_pages: 99) fails OutOfMemory { heap_pages: 99 }
  filled = compare(4, (edit heap) => keep_blocks(edit heap) catch OutOfMemory(_) {}, heap_pages: 99)
  expect filled.bookmarking.objects == 99 and filled.ordinary.objects == 99
}

test "a workload that puts a bookmarking heap in the ordinary one's place gets no report" {
  message = panic_of(() => _ = compare(4, (edit heap) => {
    heap = Heap.new(4, heap_pages: 1000)
    keep_blocks(edit heap)
  }))

  expect message is some(text) and text.contains("a heap of the other marking")
}

test "the report panics just if a run ends with the other marking, even by failing" {
  (for_bookmarking, for_ordinary) = (each(Marking.all), each(Marking.all))
  heap_pages = PageCount(each(1000, 99))
  message = panic_of(
    () => _ = compare(4, (edit heap) => {
      // Only a bookmarking heap runs a pass.
      heap.step(0)
      heap = Heap.new(
        4,
        heap_pages,
        if heap.stats().passes == 1 { for_bookmarking } else { for_ordinary },
      )
      keep_blocks(edit heap)
    }) catch OutOfMemory(_) {}
  )

  expect (message is none) == (for_bookmarking is :bookmarking and for_ordinary is :ordinary)
}
