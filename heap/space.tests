import ./cell_set { difference }

fn space_of(pages: Int) -> Space {
  var space = Space.new()
  for _ in 0..pages { space.add_page() }
  space
}

fn Space.sweep(edit self, page: Page, marked: PageBits, state: State) {
  @free(page, difference(@live.pages[page], marked))
  @refile(page, state)
}

test "cells of every size are big enough, and fill a page without overlapping" {
  var space = space_of(1)
  for words in 1..=page_words {
    size = cell_size_for(words)
    var end = 0
    while space.page_with_room(size) is some(page) {
      cell = space.take_cell(page, size)
      expect end <= cell
      end = cell + words
    }

    expect end <= page_words and space.object_count == page_words / words.round_up(2)
    space.sweep(0, no_bits, :resident)
    expect space.empty_page() == 0 and space.object_count == 0
  }
}

test "a swept cell is used again, and only for its own size" {
  var space = space_of(1), marked = CellSet { pages: [no_bits] }
  for _ in 0..4 { _ = space.take_cell(0, 128) }
  for cell in [0, 128, 384] { marked.add(cell) }
  space.sweep(0, marked.pages[0], :resident)
  expect space.empty_page() is none and space.page_with_room(64) is none
  expect space.page_with_room(128) == 0
  expect space.take_cell(0, 128) == 256
}

test "room on a swapped page is set aside until the page returns" {
  var space = space_of(2)
  _ = space.take_cell(0, 8)
  space.refile(0, :swapped)
  expect space.page_with_room(8) == 1 and space.swapped_page_with_room(8) == 0
  space.refile(0, :resident)
  expect space.page_with_room(8) == 0 and space.swapped_page_with_room(8) is none
}

test "an empty page is used before another is mapped" {
  var space = space_of(3)
  _ = space.take_cell(1, 8)
  space.sweep(1, no_bits, :resident)
  expect space.page_with_room(64) == 1
}
