// Times the heap itself, on a random graph that fits in RAM and then is swapped out.
import bookmark { Heap, Ref }
import random

const nodes = 8_000_000

fn time<E>(label: Str, work: fn() fails E) fails E {
  start = Clock.monotonic()
  work()
  elapsed = Clock.monotonic() - start
  Console.print(
    "{label.pad_end(20)} {elapsed.ms()} ms, {elapsed.micros() * 1000 / nodes} ns an object"
  )
}

fn main() {
  var heap = Heap.new(ram_pages: 1 << 20), rng = random.new(1), graph = List<Ref>()
  time("allocate", () => {
    for _ in 0..nodes { graph.push(heap.allocate(refs: 2, words: 1)) }
  })

  time("link", () => {
    for node in graph {
      for index in 0..2 { heap.set_ref(node, index, graph[rng.below(nodes)]) }
    }
  })

  heap.root(graph[0])
  time("collect", () => heap.collect())
  time("collect fully", () => heap.collect_fully())
  time("bookmark and swap", () => heap.set_ram_pages(1000))
  time("collect what's left", () => heap.collect())
  Console.print("{heap.stats()}")
}
