// How an object that's too big for one cell is laid out in several.
//
// Its slots are split into parts. Its own cell is a spine, whose references lead to those parts,
// and a part may be split in turn. So the collectors need no special case for large objects, and
// each of their pages can be swapped out alone.
import ./memory { PageCount, page_words }
import ./object { max_slots }
import ./space { CellSize, cell_size_for }

// A spine's words of data are the shape of the whole: how many references it has, and how many
// words.
pub const shape_words = 2

const max_parts = max_slots - shape_words

// The size of a whole part, at each level of spines. Three levels cover the largest heap.
pub const small_part = max_slots
pub const medium_part = small_part * max_parts
pub const large_part = medium_part * max_parts

// The slots under one spine. Each of its parts but the last has `part_slots` of them.
pub data Split { slots: Int, part_slots: Size, parts: Size }

// Splits some slots into parts of one size, unless they'd fit in a single part.
pub inline fn Split.into(part_slots: Size, slots: Int) -> Split? {
  if slots <= part_slots { return none }
  Split { slots, part_slots, parts: slots.ceil_div(part_slots) }
}

// Splits an object or a part into the largest parts that it can, unless it fits in a cell.
pub inline fn Split.of(slots: Int) -> Split? {
  claim (result is none) == (slots <= max_slots)

  Split.into(large_part, slots)
    else Split.into(medium_part, slots)
    else Split.into(small_part, slots)
}

pub inline fn Split.spine_slots(self) -> Size { @parts + shape_words }
pub inline fn Split.part_with(self, slot: Size) -> Size { slot / @part_slots }
pub inline fn Split.start_of(self, part: Size) -> Int { part * @part_slots }

pub inline fn Split.slots_in(self, part: Size) -> Size {
  min(@part_slots, @slots - @start_of(part))
}

// The room that an object takes, with all its parts.
pub type Footprint { pub readonly slots: Int, pub readonly cells: Size }

pub fn Footprint.of(slots: Int) -> Footprint {
  var cells: Size = 0
  visit_cells(slots, 1, (_, count) => cells += count)
  Footprint { slots, cells }
}

pub fn Footprint.cells_by_size(self) -> Map<CellSize, Int> {
  var cells = Map<CellSize, Int>()
  visit_cells(
    @slots,
    1,
    (slots, count) => cells.get_or_insert(cell_size_for(1 + slots), 0) += count,
  )
  cells
}

// Whether the object would fit in a new heap that has this limit.
pub fn Footprint.could_ever_fit(self, heap_pages: PageCount) -> Bool {
  claim if @slots >= heap_pages * page_words { not result }

  // Two quick tests settle nearly every case. Between them, it matters which cells share a page.
  if @slots / max_slots >= heap_pages { return false }
  if @cells <= heap_pages { return true }
  var pages = 0
  for size, count in @cells_by_size() { pages += count.ceil_div(page_words / size) }
  pages <= heap_pages
}

// Goes through the cells of some objects of one size, and gives `visit` the slots and the number of
// each kind.
fn visit_cells(slots: Int, objects: Size, visit: fn(Size, Size)) {
  split = Split.of(slots) else return visit(slots, objects)
  last = split.parts - 1

  // allow(may-not-terminate): a part is smaller than its whole.
  visit_cells(split.part_slots, objects * last, visit)
  visit_cells(split.slots_in(last), objects, visit)
  visit(split.spine_slots(), objects)
}
