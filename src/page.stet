// Picks one page of a marker's homes. It reads each home once, and sorts only a few, so the last
// page of a million homes is as quick as the first.
import sorted
import ./home { Home }

// What homes are put in order by. A request's key needn't be a listing's.
pub data Key { price: u32, id: u64 }

fn key_of(home: Home) -> Key { Key { price: home.price, id: home.id } }

pub type Order = cheapest_first | dearest_first

fn Order.precedes(self, a: Key, b: Key) -> Bool {
  if a.price == b.price { return a.id < b.id }
  match self {
    :cheapest_first => a.price < b.price
    :dearest_first => a.price > b.price
  }
}

// Which page is wanted. The first comes after nothing.
pub data Paging { order: Order, after: Key?, max_homes: Size } where max_homes >= 1

fn Paging.skips(self, home: Home) -> Bool {
  @after is some(key) and not @order.precedes(key, key_of(home))
}

pub data Page {
  skipped: Size,  // how many of the marker's homes come before these
  homes: List<Home>,
  has_more: Bool,
}

// If each home beats the last, as in a tower that's listed by price, they're all shortlisted. A
// heap, or a shortlist of just two pages, then takes twice as long.
const shortlist_pages = 16

// Keeps the first `count` homes, in no order, and returns the key of the last of them.
fn keep_first(edit homes: List<Home>, count: Size, order: Order) -> Key {
  require 1 <= count <= homes.size

  sorted.select_nth(edit homes, count - 1, (a, b) => order.precedes(key_of(a), key_of(b)))
  var last = key_of(homes[0])
  for home in homes[..count] {
    if order.precedes(last, key_of(home)) { last = key_of(home) }
  }

  homes.retain(home => not order.precedes(last, key_of(home)))
  last
}

pub fn pick_page(leaves: [[Home]], paging: Paging) -> Page {
  claim result.homes.size <= paging.max_homes

  Paging { order, max_homes, .. } = paging
  var skipped = 0, shortlist = List<Home>()
  var cutoff: Key? = none  // A home that comes after this is too late for the page.
  for leaf in leaves {
    for home in leaf {
      if paging.skips(home) {
        skipped += 1
      } else if not (cutoff is some(key) and order.precedes(key, key_of(home))) {
        shortlist.push(home)
        if shortlist.size == shortlist_pages * max_homes {
          cutoff = keep_first(edit shortlist, max_homes, order)
        }
      }
    }
  }

  shortlist.sort_with((a, b) => order.precedes(key_of(a), key_of(b)))
  shortlist.truncate(max_homes)
  has_more = skipped + shortlist.size < leaves.sum(leaf => leaf.size)
  Page { skipped, homes: shortlist, has_more }
}
