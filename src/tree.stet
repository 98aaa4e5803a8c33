// The spatial tree. Each group of homes is cut in two across the middle of its longer side. Unlike
// a cut at the median, that tends to fall between towns and not through them.
import ./anchor { anchor_among }
import ./extent { Extent }
import ./home { Home }
import ./search { Search }

// Scanning this many homes is quicker than descending to each.
const default_leaf_size = 64

type Parts = leaf(List<Home>) | fork(Frozen<Group>, Frozen<Group>)

// One or more homes. `anchor` is the one that stands for them on the map.
pub type Group {
  pub readonly count: Size,
  pub readonly extent: Extent,
  pub readonly anchor: Home,
  parts: Parts,
}
  claim @count == homes_in(@parts).size
  claim every home in homes_in(@parts) { @extent.holds(home) }
  claim @extent.prices.is_price_range_of(homes_in(@parts))
  claim @extent.is_on_globe()
  claim homes_in(@parts).has(@anchor)
  claim anchor_in(@parts) == @anchor
  claim match @parts {
    :leaf(homes) => homes.first() == @anchor
    :fork(a, b) => @anchor == a.anchor or @anchor == b.anchor
  }

spec fn homes_in(parts: Parts) -> [Home] {
  match parts {
    :leaf(homes) => homes
    :fork(a, b) => homes_in(a.parts) + homes_in(b.parts)
  }
}

// A fork is already cut, and its first half is the lower one.
spec fn anchor_in(parts: Parts) -> Home? {
  match parts {
    :leaf(homes) => anchor_among(homes)
    :fork(a, b) => if a.count >= b.count { anchor_in(a.parts) } else { anchor_in(b.parts) }
  }
}

pub spec fn Group.homes(self) -> [Home] { homes_in(@parts) }

pub spec fn homes_of(group: Frozen<Group>?) -> [Home] {
  if group is some(found) { found.homes() } else { [] }
}

fn leaf(take homes: List<Home>) -> Frozen<Group> {
  require not homes.is_empty()

  Frozen.of(Group {
    count: homes.size,
    extent: Extent.of(homes),
    anchor: homes[0],
    parts: :leaf(homes),
  })
}

// The anchor comes from the larger half, so a large cluster is drawn where its homes are thick.
fn fork(take a: Frozen<Group>, take b: Frozen<Group>) -> Frozen<Group> {
  Frozen.of(Group {
    count: a.count + b.count,
    extent: a.extent.union(b.extent),
    anchor: if a.count >= b.count { a.anchor } else { b.anchor },
    parts: :fork(a, b),
  })
}

// Returns none if the homes are all at one spot, as the apartments in a tower are.
fn cut_in_two(homes: [Home], extent: Extent) -> (List<Home>, List<Home>)? {
  claim if result is some((near, far)) {
    near.size > 0 and far.size > 0 and (near[0] == homes[0] or far[0] == homes[0])
  }

  claim if result is some((near, far)) {
    near.size + far.size == homes.size and every home: Home {
      near.count_of(home) + far.count_of(home) == homes.count_of(home)
    }
  }

  Extent { latitudes, longitudes, .. } = extent
  is_wide = longitudes.high - longitudes.low >= latitudes.high - latitudes.low
  side = if is_wide { longitudes } else { latitudes }
  middle = side.low + (side.high - side.low) / 2
  var near = List<Home>(), far = List<Home>()
  for at, home in homes {
    invariant every other: Home {
      near.count_of(other) + far.count_of(other) == homes[..at].count_of(other)
    }

    invariant at == 0 or near.first() == homes[0] or far.first() == homes[0]

    coordinate: Int = if is_wide { home.longitude } else { home.latitude }
    if coordinate <= middle { near.push(home) } else { far.push(home) }
  }

  if near.is_empty() or far.is_empty() { none } else { (near, far) }
}

// allow(may-not-terminate): each cut halves a side of under 2^32 units, so there are 64 at most.
fn build(take homes: List<Home>, leaf_size: Size) -> Frozen<Group> {
  require not homes.is_empty()
  claim every home: Home { result.homes().count_of(home) == (old homes).count_of(home) }

  if homes.size <= leaf_size { return leaf(homes) }
  (near, far) = cut_in_two(homes, Extent.of(homes)) else return leaf(homes)
  fork(build(near, leaf_size), build(far, leaf_size))
}

// Splits a group in two, and returns the half that has its anchor first. Returns none if its homes
// are all at one spot.
pub fn Group.open(self) -> (Frozen<Group>, Frozen<Group>)? {
  claim if result is some((a, b)) { a.anchor == @anchor and a.count + b.count == @count }
  claim if result is some((a, b)) {
    every home: Home {
      a.homes().count_of(home) + b.homes().count_of(home) == @homes().count_of(home)
    }
  }

  (a, b) = match @parts {
    :fork(left, right) => (left, right)
    :leaf(homes) => {
      (near, far) = try cut_in_two(homes, @extent)
      (leaf(near), leaf(far))
    }
  }

  if a.anchor == @anchor { (a, b) } else { (b, a) }
}

fn select_from(group: Frozen<Group>, search: Search) -> Frozen<Group>? {
  claim homes_of(result) == group.homes().filter(home => search.matches(home))

  match search.judge(group.extent) {
    :all_match => return group
    :none_match => return none
    :unknown => {}
  }

  match group.parts {
    :leaf(homes) => {
      matching = homes.filter(home => search.matches(home))
      if matching.is_empty() { none } else { leaf(matching) }
    }
    :fork(a, b) => {
      from_a = select_from(a, search) else return select_from(b, search)
      from_b = select_from(b, search) else return from_a
      fork(from_a, from_b)
    }
  }
}

pub type Tree { root: Frozen<Group>? }

pub spec fn Tree.homes(self) -> [Home] { homes_of(@root) }

pub fn Tree.new(take homes: List<Home>, leaf_size: Size = default_leaf_size) -> Tree {
  // No listing is lost or repeated.
  claim is_permutation(result.homes(), old homes)

  Tree { root: if homes.is_empty() { none } else { build(homes, leaf_size) } }
}

// Returns a group of just the homes that match, or none if no home does. So no count, price or
// place that's read from the result can be that of a home that was filtered out. Subtrees that
// match whole are shared and not copied.
pub fn Tree.select(self, search: Search) -> Frozen<Group>? {
  claim homes_of(result) == @homes().filter(home => search.matches(home))

  select_from(try @root, search)
}
