// What's true of all the regions together, and why that keeps every object that's reached.
part of routine

spec fn are_numbered(
  regions: [Region],
  memory: Memory,
  space: Space,
  numberings: [Numbering],
) -> Bool {
  every number, region in regions {
    region.number == number and region.is_numbered(memory, space, numberings)
  }
}

spec fn frees_only_resident(space: Space, before: Space, memory: Memory) -> Bool {
  space.page_count() == before.page_count() and every page in 0..space.page_count() {
    is_within(space.live.on(page), before.live.on(page))
      and (memory.state_of(page) is :resident or space.live.on(page) == before.live.on(page))
  }
}

// Freeing leaves resident pages in the wrong pools, until they're refiled.
spec fn knows_absent_pages(ledger: Ledger, memory: Memory) -> Bool {
  every page in 0..memory.page_count() {
    memory.state_of(page) is :resident or ledger.knows(page, memory.state_of(page))
  }
}

// Whether each resident page that holds objects is in some region.
spec fn cover_ram(regions: [Region], memory: Memory, space: Space) -> Bool {
  every page: Page {
    if memory.state_of(page) is :resident and space.live.on(page) != no_bits {
      any region in regions { region.pages.has(u32(page)) }
    }
  }
}

spec fn is_marked(regions: [Region], node: Int) -> Bool {
  0 <= node / nodes_per_region < regions.size
    and regions[node / nodes_per_region].marks(node % nodes_per_region)
}

// Whether a node is marked, or is on its way to its region.
spec fn is_marked_or_sent(regions: [Region], node: Node) -> Bool {
  is_marked(regions, node)
    or is_delivered(regions, node)
    or any region in regions { region.outbox.nodes().has(node) }
}

spec fn is_delivered(regions: [Region], node: Node) -> Bool {
  region_of(node) < regions.size and regions[region_of(node)].inbox.has(node)
}

// Whether all that any marked node points at is marked or sent, or else is in a list.
spec fn are_on_track(regions: [Region], reached: [Node]) -> Bool {
  every region in regions {
    every from: Size {
      every to: Node {
        if region.marks(from) and region.leads(from, to) {
          is_marked_or_sent(regions, to) or reached.has(to)
        }
      }
    }
  }
}

spec fn have_more_marks(regions: [Region], before: [Region]) -> Bool {
  regions.size == before.size and every number, region in regions {
    region.has_same_graph(before[number])
      and every index: Size { region.marks(index) or not before[number].marks(index) }
  }
}

// Whether nothing has changed but the inboxes and outboxes.
spec fn have_same_marks(regions: [Region], before: [Region]) -> Bool {
  regions.size == before.size and every number, region in regions {
    region.has_same_graph(before[number])
      and every index: Size { region.marks(index) == before[number].marks(index) }
  }
}

spec fn have_empty_inboxes(regions: [Region]) -> Bool {
  every region in regions { region.inbox.is_empty() }
}

spec fn have_empty_outboxes(regions: [Region]) -> Bool {
  every region in regions { region.outbox.nodes().is_empty() }
}

spec fn know_their_numbers(regions: [Region]) -> Bool {
  every number, region in regions { region.number == number }
}

// Whether marking has finished.
spec fn are_closed(regions: [Region]) -> Bool {
  every region in regions {
    every from: Size {
      every to: Node {
        if region.marks(from) and region.leads(from, to) { is_marked(regions, to) }
      }
    }
  }
}

// Whether the roots and the bookmarked objects are marked, and so is each resident object that a
// marked one points at.
spec fn mark_what_is_held(
  regions: [Region],
  memory: Memory,
  space: Space,
  numberings: [Numbering],
  roots: CellSet,
) -> Bool {
  every cell: Cell {
    if is_in_ram(cell, memory, space) {
      if is_marked(regions, node_for(numberings, cell)) {
        every target: Cell {
          if is_in_ram(target, memory, space) and refers(memory.contents(), cell, target) {
            is_marked(regions, node_for(numberings, target))
          }
        }
      } else {
        not is_held(cell, roots, memory, space)
      }
    }
  }
}

proof fn marks_are_of_objects(
  regions: [Region],
  memory: Memory,
  space: Space,
  numberings: [Numbering],
  roots: CellSet,
) {
  require are_numbered(regions, memory, space, numberings),
    cover_ram(regions, memory, space),
    are_closed(regions)
  require every region in regions {
    region.has_graph(memory, space, numberings) and region.marks_held(roots, memory, space)
  }

  claim mark_what_is_held(regions, memory, space, numberings, roots)

  prove every cell: Cell {
    if is_in_ram(cell, memory, space) {
      (is_marked(regions, node_for(numberings, cell)) or not is_held(cell, roots, memory, space))
        and every target: Cell {
          if is_marked(regions, node_for(numberings, cell))
              and is_in_ram(target, memory, space)
              and refers(memory.contents(), cell, target) {
            is_marked(regions, node_for(numberings, target))
          }
        }
    }
  } by {
    if regions.find_where(region => region.owns(cell, space)) is some(number) {
      finds_node(regions[number], cell, memory, space, numberings, roots)
    }
  }
}

spec fn is_garbage(regions: [Region], cell: Cell) -> Bool {
  any region in regions { is_listed(region.garbage, cell) }
}

// The garbage is just the resident objects that aren't marked.
proof fn garbage_is_unmarked(
  regions: [Region],
  memory: Memory,
  space: Space,
  numberings: [Numbering],
  cell: Cell,
) {
  require are_numbered(regions, memory, space, numberings), cover_ram(regions, memory, space)
  require every region in regions { region.lists_unmarked(space, numberings) }
  claim is_garbage(regions, cell)
    == (is_in_ram(cell, memory, space) and not is_marked(regions, node_for(numberings, cell)))

  prove every region in regions {
    if region.owns(cell, space) {
      node_for(numberings, cell) / nodes_per_region == region.number
    }
  } by {
    finds_node(region, cell, memory, space, numberings, space.live)
  }
}

// Whether no root or bookmarked object is garbage, and nothing else in RAM points at any.
spec fn spare_what_is_held(
  regions: [Region],
  memory: Memory,
  space: Space,
  roots: CellSet,
) -> Bool {
  every target: Cell {
    if is_garbage(regions, target) {
      not is_held(target, roots, memory, space) and every holder: Cell {
        if is_in_ram(holder, memory, space) and refers(memory.contents(), holder, target) {
          is_garbage(regions, holder)
        }
      }
    }
  }
}

// Whether the regions' pages hold all the recorded references that are in RAM, and each just once.
spec fn share_out_ram(regions: [Region], memory: Memory, ledger: Ledger) -> Bool {
  sources = ledger.sources(memory.contents())
  every target: Cell {
    regions.sum(region => sources.share_of(region.pages, target))
      == sources.returned(memory, target)
  }
}

spec fn discounts_for(regions: [Region], node: Int) -> Int {
  regions.sum(region => region.discount_for(node))
}

spec fn have_own_inboxes(regions: [Region]) -> Bool {
  every region in regions { region.has_own_inbox() }
}

proof fn objects_have_own_nodes(
  regions: [Region],
  memory: Memory,
  space: Space,
  numberings: [Numbering],
  a: Cell,
  b: Cell,
) {
  require are_numbered(regions, memory, space, numberings), cover_ram(regions, memory, space)
  claim if is_in_ram(a, memory, space)
      and is_in_ram(b, memory, space)
      and node_for(numberings, a) == node_for(numberings, b) {
    a == b
  }

  if regions.find_where(region => region.owns(a, space)) is some(of_a)
      and regions.find_where(region => region.owns(b, space)) is some(of_b) {
    finds_node(regions[of_a], a, memory, space, numberings, space.live)
    finds_node(regions[of_b], b, memory, space, numberings, space.live)
    if of_a == of_b { nodes_differ(regions[of_a], a, b, memory, space, numberings) }
  }
}

proof fn numbering_allows_discounts(
  regions: [Region],
  memory: Memory,
  ledger: Ledger,
  numberings: [Numbering],
) {
  require are_numbered(regions, memory, ledger.space, numberings),
    cover_ram(regions, memory, ledger.space)
  require memory.agrees_with(ledger), ledger.is_settled()
  claim can_discount(memory, ledger, numberings)

  prove every a: Cell {
    every b: Cell {
      if is_in_ram(a, memory, ledger.space)
          and is_in_ram(b, memory, ledger.space)
          and node_for(numberings, a) == node_for(numberings, b) {
        a == b
      }
    }
  } by {
    objects_have_own_nodes(regions, memory, ledger.space, numberings, a, b)
  }

  prove every page: Page {
    every target: Cell {
      ledger.space.live.has(target)
        or ledger.sources(memory.contents()).share(page, ledger.space.live.on(page), target) == 0
    }
  } by {
    counts_lead_to_objects(ledger, memory.contents(), page, target)
  }
}

// Once they've been delivered, all of a node's discounts are in its own region.
proof fn discounts_are_home(regions: [Region], number: Int, node: Int) {
  require know_their_numbers(regions), have_own_inboxes(regions), have_empty_outboxes(regions)
  require 0 <= number < regions.size, node / nodes_per_region == number
  claim discounts_for(regions, node) == regions[number].discount_for(node)
}
