fn cells_for(slots: Int) -> Size { Footprint.of(slots).cells }

// These are on each side of the sizes where a part or a level of spines is added.
test cells_for {
  511                 => 1
  512                 => 3
  1022                => 3
  1023                => 4
  511 * 509           => 510
  511 * 509 + 1       => 512
  511 * 509 * 509     => 259_591
  511 * 509 * 509 + 1 => 259_593
}

test "a last part that's the size of its spine shares a page with it" {
  expect Footprint.of(511 + 4).cells_by_size() == Map.of_pairs([(512, 1), (6, 2)])
  expect Footprint.of(511 + 4).could_ever_fit(2) and not Footprint.of(511 + 6).could_ever_fit(2)
}

test "the largest request of all could never fit" {
  expect not Footprint.of(2 << 56).could_ever_fit(memory.max_pages)
}
