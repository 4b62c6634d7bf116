import random

test "the pool hands out pages as a list would, whose every page a sweep refiles" (seed: Int) {
  var pool = UnmappedPool.new(), list = List<Page>(), rng = random.new(seed)
  page_count = 1 + rng.below(100)
  var mapped = List.filled_by(page_count, page => Page(page))
  for _ in 0..40 {
    rng.shuffle(edit mapped)
    count = rng.below([2, 5, page_count + 1][rng.below(3)])
    match rng.below(3) {
      0 => for _ in 0..count {
        page = list.pop() else break
        expect pool.last() == page
        pool.remove(page)
        mapped.push(page)
      }
      1 => for page in mapped.split_off(max(0, mapped.size - count)) {
        pool.push(page)
        list.push(page)
      }
      else => {
        emptied = mapped.split_off(max(0, mapped.size - count))
        for page in (list + emptied).sorted() {
          if list.find(page) is some(at) { list.swap_remove(at) } else { pool.add_dropped(page) }
          list.push(page)
        }

        pool.finish_sweep(pages_held: rng.below(3))
      }
    }

    expect pool.size() == list.size
  }

  for page in reverse list {
    expect pool.last() == page
    pool.remove(page)
  }

  expect pool.last() is none
}

test "pages are buried once they're spare, but not while each sweep's are reused" {
  var pool = UnmappedPool.new()
  for round in 0..3 {
    while pool.last() is some(page) { pool.remove(page) }
    for page in 0..100 { pool.add_dropped(page) }
    pool.finish_sweep(pages_held: 2)
    expect pool.top.size == if round == 0 { 1 } else { 100 }
  }

  pool.finish_sweep(pages_held: 2)
  expect pool.top.size == 1
}
