// The heap's record of its pages, and how it answers the kernel when they come and go.
import ./memory { Answer, Page, Tenant }
import ./space { Space }

pub type Ledger { pub space: Space }

pub fn Ledger.new() -> Ledger { Ledger { space: Space.new() } }

pub fn Ledger.add_page(edit self) { @space.add_page() }

pub Ledger is Tenant {
  fn warn_of_eviction(edit self, page: Page, _words: [u64]) -> Answer {
    if @space.empty_page() is some(empty) {
      @space.refile(empty, :unmapped)
      return :offer(empty)
    }

    @space.refile(page, :swapped)
    :let_go
  }

  fn welcome_back(edit self, page: Page, _words: [u64]) { @space.refile(page, :resident) }
}
