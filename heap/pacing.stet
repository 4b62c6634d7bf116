// Decides when a collection or a pass is due, from what the heap says has happened.
import ./memory { PageCount, page_words }

pub type Pacing {
  // What has happened since the last collection, whether it was routine or full.
  words_since_collection: Int = 0,
  has_refused_since_collection: Bool = false,

  // How many pages the last pass or full collection left in swap, and whether an object has been
  // refused since the last one began.
  pages_left_in_swap: Int = 0,
  has_refused_since_pass: Bool = false,
}

pub fn Pacing.new() -> Pacing { Pacing {} }

pub fn Pacing.is_collection_due(self, ram_pages: PageCount, heap_pages: PageCount) -> Bool {
  @has_refused_since_collection
    or @words_since_collection >= min(ram_pages, heap_pages) * page_words / 4
}

pub fn Pacing.is_pass_due(self, ram_pages: PageCount, swapped_pages: Int) -> Bool {
  swapped_pages >= max(ram_pages, 2 * @pages_left_in_swap)
    or (swapped_pages > 0 and @has_refused_since_pass)
}

pub inline fn Pacing.note_allocation(edit self, words: Size) { @words_since_collection += words }

// A full heap can't allocate its way to the next collection or pass, so a refusal asks for both.
pub fn Pacing.note_refusal(edit self) {
  @has_refused_since_collection = true
  @has_refused_since_pass = true
}

pub fn Pacing.note_routine_collection(edit self) {
  @words_since_collection = 0
  @has_refused_since_collection = false
}

// A pass only answers the refusals from before it began, since it may keep what dies later.
pub fn Pacing.note_pass_begun(edit self) { @has_refused_since_pass = false }

pub fn Pacing.note_pass_ended(edit self, swapped_pages: Int) { @pages_left_in_swap = swapped_pages }

// A full collection does the work of both a routine one and a whole pass.
pub fn Pacing.note_full_collection(edit self, swapped_pages: Int) {
  @note_routine_collection()
  @note_pass_begun()
  @note_pass_ended(swapped_pages)
}
