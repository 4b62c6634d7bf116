// A mail server in a closet, whose old mail is four times the size of its RAM. Most requests only
// use a session, and a few deliver, read or delete mail. The one argument is the RAM in MiB.
import bookmark { Heap, PageCount, Ref, page_bytes }
import random
import bookmark/report

const pages_per_mib = (1 << 20) / page_bytes

// A mailbox starts with two pages of mail.
const message_words = 30
const messages_per_mailbox = 32

// The heap grows to under five times the RAM, and can't pass 32 GiB.
type RamMib = Int where 1 <= it <= 6000

// A mailbox is a linked list, with its newest message first.
fn deliver(edit heap: Heap, mailboxes: Ref, user: Int) {
  message = heap.allocate(refs: 1, words: message_words)
  heap.set_word(message, 0, u64(user))
  heap.set_ref(message, 0, heap.get_ref(mailboxes, user))
  heap.set_ref(mailboxes, user, message)
}

fn read_mail(edit heap: Heap, mailboxes: Ref, user: Int) {
  var next = heap.get_ref(mailboxes, user)
  while next is some(message) {
    if heap.get_word(message, 0) != u64(user) { panic("a message is in the wrong mailbox") }
    next = heap.get_ref(message, 0)
  }
}

fn serve(edit heap: Heap, ram_pages: PageCount) {
  users = 2 * ram_pages
  mailboxes = heap.allocate(refs: users)
  sessions = heap.allocate(refs: ram_pages)
  heap.root(mailboxes)
  heap.root(sessions)
  for user in 0..users {
    for _ in 0..messages_per_mailbox { deliver(edit heap, mailboxes, user) }
  }

  var rng = random.new(1)
  requests = 100 * ram_pages
  for request in 0..requests {
    // Halfway through, the nightly backup takes a quarter of the RAM.
    if request == requests / 2 { heap.set_ram_pages(ram_pages - ram_pages / 4) }

    heap.set_ref(sessions, rng.below(ram_pages), heap.allocate(words: 31))
    match rng.below(1000) {
      0 => heap.set_ref(mailboxes, rng.below(users), none)
      1..=5 => read_mail(edit heap, mailboxes, rng.below(users))
      6..=15 => deliver(edit heap, mailboxes, rng.below(users))
      else => {}
    }

    // Between requests, everything that's still needed can be reached from a root.
    heap.collect_if_due()
  }
}

fn chosen_ram() -> RamMib? {
  match Env.args() {
    [] => 4
    [mib] => RamMib.of(try mib.to_int())
    else => none
  }
}

fn main() -> u8 {
  mib = chosen_ram() else {
    Log.line("usage: demo [RAM in MiB, from 1 to 6000]")
    return 2
  }

  ram_pages = PageCount(mib * pages_per_mib)
  Console.print("{4 * mib} MiB of mail in {mib} MiB of RAM\n")
  Console.print("{report.compare(ram_pages, (edit heap) => serve(edit heap, ram_pages))}")
  0
}
