// Picks one page of a marker's homes. It reads each home once, and sorts only a few, so the last
// page of a million homes is as quick as the first.
part page_order

import sorted
import ./home { Home, Price }

// What homes are put in order by. A request's key needn't be a listing's.
pub data Key { price: Price?, id: u64 }

fn key_of(home: Home) -> Key { Key { price: home.price, id: home.id } }

pub type Order = cheapest_first | dearest_first

// In both orders, homes on request come last. Testing for them by a branch slows a page down.
fn Order.precedes(self, a: Key, b: Key) -> Bool {
  (price_a, price_b): (u32, u32) = (a.price else 0, b.price else 0)
  if price_a == price_b { return a.id < b.id }
  match self {
    :cheapest_first => price_a -% 1 < price_b -% 1  // 0 wraps around to the end.
    :dearest_first => price_a > price_b
  }
}

// Which page is wanted. The first comes after nothing.
pub data Paging { order: Order, after: Key?, max_homes: Size } where max_homes >= 1

fn Paging.skips(self, home: Home) -> Bool {
  @after is some(key) and not @order.precedes(key, key_of(home))
}

pub data Page {
  skipped: Size,  // how many of the marker's homes come before these
  homes: List<Home>,
  has_more: Bool,
}

// Whether this is the page that's wanted of these homes: as many as fit, in order, with none that's
// skipped or repeated, and none left out before its last.
pub spec fn Page.is_from(self, homes: [Home], paging: Paging) -> Bool {
  @skipped == homes.count(home => paging.skips(home))
    and @homes.size == min(paging.max_homes, homes.size - @skipped)
    and @has_more == (@skipped + @homes.size < homes.size)
    and @homes.sorted((a, b) => paging.order.precedes(key_of(a), key_of(b)))
    and (every home in @homes {
      not paging.skips(home) and @homes.count_of(home) <= homes.count_of(home)
    })
    and every home in homes {
      every later in @homes {
        if not paging.skips(home) and paging.order.precedes(key_of(home), key_of(later)) {
          @homes.has(home)
        }
      }
    }
}

// The shortlist is cut back to one page when it has this many. If each home beats the last, as in a
// tower that's listed by price, they're all shortlisted, and a heap would take twice as long.
const shortlist_pages = 16

// Keeps the first `count` homes, in no order, and returns the key of the last of them.
fn keep_first(edit homes: List<Home>, count: Size, order: Order) -> Key {
  require 1 <= count <= homes.size
  claim count <= homes.size <= old homes.size
  claim any home in old homes { key_of(home) == result }
  claim every home: Home {
    homes.count_of(home)
      == if order.precedes(result, key_of(home)) { 0 } else { (old homes).count_of(home) }
  }

  first = sorted.smallest(homes, count, (a, b) => order.precedes(key_of(a), key_of(b)))
  cutoff = key_of(first[count - 1])
  homes.retain(home => not order.precedes(cutoff, key_of(home)))

  // `smallest` doesn't claim which homes it returns, so the claims above rest on this check.
  if homes.size < count or not homes.any(home => key_of(home) == cutoff) {
    panic("a page's worth of homes end at the cutoff")
  }

  cutoff
}

fn is_too_late(home: Home, cutoff: Key?, order: Order) -> Bool {
  cutoff is some(key) and order.precedes(key, key_of(home))
}

// Of the homes seen so far, those that could still be on the page.
type Shortlist {
  paging: Paging,
  skipped: Size = 0,
  homes: List<Home> = [],
  cutoff: Key? = none,  // A page's worth of homes come no later than this.
  seen: ProofOnly<List<Home>> = proof_only([]),
}
  claim @skipped == @seen.count(home => @paging.skips(home))
  claim @skipped + @homes.size <= @seen.size
  claim if @cutoff is none {
    @skipped + @homes.size == @seen.size
  } else {
    @homes.size >= @paging.max_homes
  }
  claim every home: Home {
    is_left_out = @paging.skips(home) or is_too_late(home, @cutoff, @paging.order)
    @homes.count_of(home) == if is_left_out { 0 } else { @seen.count_of(home) }
  }

fn Shortlist.offer(edit self, home: Home) {
  claim @seen == old @seen + [home] and @paging == old @paging

  @seen = proof_only(@seen + [home])
  if @paging.skips(home) {
    @skipped += 1
  } else if not is_too_late(home, @cutoff, @paging.order) {
    @homes.push(home)
    if @homes.size == shortlist_pages * @paging.max_homes {
      prove every each in @homes { not is_too_late(each, @cutoff, @paging.order) }
      @cutoff = keep_first(edit @homes, @paging.max_homes, @paging.order)
    }
  }
}

fn Shortlist.page(self, total: Int) -> Page {
  proved require total == @seen.size
  claim result.is_from(@seen, @paging)

  var homes = copy @homes
  homes.sort_with((a, b) => @paging.order.precedes(key_of(a), key_of(b)))
  spec all = homes
  prove every home in @seen {
    @paging.skips(home) or is_too_late(home, @cutoff, @paging.order) or all.has(home)
  }

  homes.truncate(@paging.max_homes)
  Page { skipped: @skipped, homes, has_more: @skipped + homes.size < total }
}

pub fn pick_page(leaves: [[Home]], paging: Paging) -> Page {
  claim result.is_from(leaves.flat_map(leaf => leaf), paging)

  var shortlist = Shortlist { paging }
  for done, leaf in leaves {
    for at, home in leaf {
      invariant shortlist.seen == leaves[..done].flat_map(each => each) + leaf[..at]

      shortlist.offer(home)
    }
  }

  shortlist.page(leaves.sum(leaf => leaf.size))
}
