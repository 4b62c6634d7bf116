// The heap's record of its pages, and how it answers the kernel when they come and go.
import ./cell_set { Cell, PageBits, difference, each_cell, no_bits }
import ./memory { Answer, Page, State, Tenant, page_of }
import ./object { each_target }
import ./space { Space }
import ./tally { Tally }

// An ordinary heap keeps no bookmarks, so each of its collections has to be a full one.
pub type Marking = bookmarking | ordinary

pub type Ledger {
  pub readonly marking: Marking,
  pub space: Space,

  // For each object, how many references to it are on other pages that are swapped out.
  pub readonly bookmarks: Tally,
}

pub fn Ledger.new(marking: Marking) -> Ledger {
  Ledger { marking, space: Space.new(), bookmarks: Tally.new() }
}

pub fn Ledger.add_page(edit self) {
  @space.add_page()
  @bookmarks.add_page()
}

// Frees a page's other objects.
pub fn Ledger.sweep(edit self, page: Page, survivors: PageBits, state: State) {
  // Nothing that's bookmarked is freed, even for a moment in the middle of a collection.
  if difference(@bookmarks.counted.pages[page], survivors) != no_bits {
    panic("a bookmarked object has to survive")
  }

  @space.sweep(page, survivors, state)
}

pub Ledger is Tenant {
  fn warn_of_eviction(edit self, page: Page, words: [u64]) -> Answer {
    claim (result is :let_go) == ((old @space).empty_page() is none)
    claim if result is :offer(offered) { (old @space).empty_page() == offered }

    if @space.empty_page() is some(empty) {
      @space.refile(empty, :unmapped)
      return :offer(empty)
    }

    if @marking is :bookmarking {
      each_outside_target(
        page,
        @space.live.pages[page],
        words,
        target => @bookmarks.increment(target),
      )
    }

    @space.refile(page, :swapped)
    :let_go
  }

  // A page is neither written nor swept while it's away, so this finds just what it bookmarked.
  fn welcome_back(edit self, page: Page, words: [u64]) {
    if @marking is :bookmarking {
      each_outside_target(
        page,
        @space.live.pages[page],
        words,
        target => @bookmarks.decrement(target),
      )
    }

    @space.refile(page, :resident)
  }
}

// A target on the same page needs no bookmark, since it leaves and returns with the page.
fn each_outside_target(page: Page, objects: PageBits, words: [u64], visit: fn(Cell)) {
  each_cell(page, objects, cell => {
    each_target(words, cell, target => if page_of(target) != page { visit(target) })
  })
}
