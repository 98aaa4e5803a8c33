import random
import ./homes { home_at }
import ./samples { Level }

// A plain model of the order. A lower rank comes first.
fn rank(price: Price?, id: u64, order: Order) -> (Bool, Int, u64) {
  amount: Int = price else 0
  (price is none, if order is :cheapest_first { amount } else { -amount }, id)
}

fn expect_as_modeled(homes: [Home], leaf_size: Size, paging: Paging) {
  Paging { order, after, max_homes } = paging
  following = homes
    .filter(
      home => after is not some(key)
        or rank(key.price, key.id, order) < rank(home.price, home.id, order)
    )
    .sorted_by(home => rank(home.price, home.id, order))
  expect pick_page(homes.chunks(leaf_size).list(), paging) == Page {
    skipped: homes.size - following.size,
    homes: following.first_items(max_homes),
    has_more: following.size > max_homes,
  }
}

fn home_with(price: Price?, id: u64) -> Home { Home { ..home_at(0, 0), id, price } }

test "a page is what sorting all the homes would give, with many ties or few" (
  seed: u32,
  order: Order,
  room: Level,
) {
  var rng = random.new(seed)
  price_count = 1 << rng.below(10)
  var homes =
    List.filled_by(rng.below(400), i => home_with(Price.of(rng.below(price_count)), u64(2 * i)))
  rng.shuffle(edit homes)
  key = Key { price: Price.of(rng.below(price_count + 1)), id: u64(rng.below(800)) }
  for after in [none, some(key), homes.first().map(key_of)] {
    expect_as_modeled(homes, 1 + rng.below(64), Paging { order, after, max_homes: Int(room) + 1 })
  }
}

test "homes that are listed by price, or all at one price, are paged in either order" {
  homes = List.filled_by(200, i => home_with(Price.of(i), u64(i)))
  listed = each(homes, homes.reversed(), homes.reversed().map(home => home_with(100, home.id)))
  after: Key? = each(none, Key { price: 100, id: 100 })
  expect_as_modeled(listed, 200, Paging { order: each(Order.all), after, max_homes: each(1, 3) })
}

test "the lowest and highest prices and ids are paged like any others, before homes on request" {
  prices: List<Price?> = [none, 1, u32.max_value()]
  keys = prices.flat_map(price => {
    [u64(0), 1 << 63, u64.max_value()].map(id => Key { price, id })
  })

  homes = keys.map(key => home_with(key.price, key.id))
  order = each(Order.all)
  expect_as_modeled(homes, 2, Paging { order, after: none, max_homes: 9 })
  for after in keys {
    expect_as_modeled(homes, 2, Paging { order, after, max_homes: 2 })
  }
}
