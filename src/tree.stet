// The spatial tree. Each group of homes is cut in two across the middle of its longer side. Unlike
// a cut at the median, that tends to fall between towns and not through them.
import ./anchor { anchor_among, is_in_lower_half }
import ./extent { Extent, is_price_range_of }
import ./home { Home }
import ./search { Search }

// Scanning this many homes is quicker than descending to each.
const default_leaf_size = 64

// A cut's lower half has the lower longitudes or latitudes, whichever it divides.
type Parts = leaf(List<Home>) | fork(lower: Frozen<Group>, upper: Frozen<Group>)

// One or more homes. Their *anchor* is the one that stands for them on the map.
pub type Group {
  pub readonly count: Size,
  pub readonly extent: Extent,
  // Anchors are saved as the tree is built. A filter can make thousands of groups for one request,
  // of which few are drawn, so theirs are only found when they're needed.
  saved_anchor: Home?,
  parts: Parts,
}
  claim @count == homes_in(@parts).size
  claim every home in homes_in(@parts) { @extent.holds(home) }
  claim is_price_range_of(@extent.prices, homes_in(@parts))
  claim @extent.is_on_globe()
  claim @extent.is_box_around(homes_in(@parts))
  claim anchor_in(@parts) is some(home) and homes_in(@parts).has(home)
  claim if @saved_anchor is some(home) { anchor_in(@parts) == home }

spec fn homes_in(parts: Parts) -> [Home] {
  match parts {
    :leaf(homes) => homes
    :fork(lower, upper) => homes_in(lower.parts) + homes_in(upper.parts)
  }
}

// A fork is already cut.
spec fn anchor_in(parts: Parts) -> Home? {
  opaque
  match parts {
    :leaf(homes) => anchor_among(homes)
    :fork(lower, upper) => if lower.count >= upper.count {
      anchor_in(lower.parts)
    } else {
      anchor_in(upper.parts)
    }
  }
}

pub spec fn Group.homes(self) -> [Home] { homes_in(@parts) }

// The type's claims rule out the `else`, but a spec function can't panic.
pub spec fn Group.anchor(self) -> Home {
  opaque

  claim @homes().has(result)

  anchor_in(@parts) else @homes()[0]
}

pub spec fn homes_of(group: Frozen<Group>?) -> [Home] {
  if group is some(found) { found.homes() } else { [] }
}

fn leaf(take homes: List<Home>, saved_anchor: Home? = none) -> Frozen<Group> {
  require not homes.is_empty()
  proved require if saved_anchor is some(home) { anchor_among(homes) == home }

  Frozen.of(Group {
    count: homes.size,
    extent: Extent.of(homes),
    saved_anchor,
    parts: :leaf(homes),
  })
}

fn fork(take lower: Frozen<Group>, take upper: Frozen<Group>) -> Frozen<Group> {
  Frozen.of(Group {
    count: lower.count + upper.count,
    extent: lower.extent.union(upper.extent),
    saved_anchor: if lower.count >= upper.count { lower.saved_anchor } else { upper.saved_anchor },
    parts: :fork(lower, upper),
  })
}

data Cut { divides_longitudes: Bool, middle: Int }

fn Cut.across(extent: Extent) -> Cut {
  Extent { latitudes, longitudes, .. } = extent
  is_wide = longitudes.high - longitudes.low >= latitudes.high - latitudes.low
  side = if is_wide { longitudes } else { latitudes }
  Cut { divides_longitudes: is_wide, middle: side.low + (side.high - side.low) / 2 }
}

fn Cut.is_lower(self, home: Home) -> Bool {
  coordinate: Int = if @divides_longitudes { home.longitude } else { home.latitude }
  coordinate <= @middle
}

proof fn cut_follows_rule(homes: [Home], extent: Extent, cut: Cut) {
  require extent.is_box_around(homes) and cut == Cut.across(extent)
  claim every home: Home { cut.is_lower(home) == is_in_lower_half(home, homes) }
}

// Returns the lower half first, or none if the homes are all at one spot, as a tower's are.
fn cut_in_two(homes: [Home], extent: Extent) -> (List<Home>, List<Home>)? {
  proved require extent.is_box_around(homes)
  claim if result is some((lower, upper)) { lower.size > 0 and upper.size > 0 }
  claim if result is some((lower, upper)) {
    lower == homes.filter(home => is_in_lower_half(home, homes))
      and upper == homes.filter(home => not is_in_lower_half(home, homes))
  }

  claim if result is some((lower, upper)) {
    lower.size + upper.size == homes.size and every home: Home {
      lower.count_of(home) + upper.count_of(home) == homes.count_of(home)
    }
  }

  cut = Cut.across(extent)
  proof cut_follows_rule(homes, extent, cut)
  var lower = List<Home>(), upper = List<Home>()
  for at, home in homes {
    invariant lower == homes[..at].filter(other => is_in_lower_half(other, homes))
    invariant upper == homes[..at].filter(other => not is_in_lower_half(other, homes))

    if cut.is_lower(home) { lower.push(home) } else { upper.push(home) }
  }

  if lower.is_empty() or upper.is_empty() { none } else { (lower, upper) }
}

// This narrows one list in place, which is much quicker than making both halves at each cut.
fn find_anchor_among(homes: [Home]) -> Home {
  require not homes.is_empty()
  claim anchor_among(homes) == result

  var rest = copy homes
  loop {
    invariant not rest.is_empty() and anchor_among(rest) == anchor_among(homes)

    extent = Extent.of(rest)
    cut = Cut.across(extent)
    proof cut_follows_rule(rest, extent, cut)
    lower_count = rest.count(home => cut.is_lower(home))
    if lower_count == rest.size { return rest[0] }
    keeps_lower = lower_count >= rest.size - lower_count
    rest.retain(home => cut.is_lower(home) == keeps_lower)
  }
}

// allow(may-not-terminate): each cut halves a side of under 2^32 units, so there are 64 at most.
fn build(take homes: List<Home>, leaf_size: Size) -> Frozen<Group> {
  require not homes.is_empty()
  claim every home: Home { result.homes().count_of(home) == (old homes).count_of(home) }

  if homes.size > leaf_size and cut_in_two(homes, Extent.of(homes)) is some((lower, upper)) {
    return fork(build(lower, leaf_size), build(upper, leaf_size))
  }

  anchor = find_anchor_among(homes)
  leaf(homes, anchor)
}

pub fn Group.find_anchor(self) -> Home {
  claim result == @anchor()

  if @saved_anchor is some(home) { return home }
  match @parts {
    :leaf(homes) => find_anchor_among(homes)
    :fork(lower, upper) => if lower.count >= upper.count {
      lower.find_anchor()
    } else {
      upper.find_anchor()
    }
  }
}

// Splits a group in two, and returns the larger half first, or the lower on a tie. That's the half
// with its anchor. Returns none if its homes are all at one spot.
pub fn Group.open(self) -> (Frozen<Group>, Frozen<Group>)? {
  claim if result is some((larger, smaller)) { larger.count + smaller.count == @count }

  // A cluster is never drawn in the half that has fewer of its homes.
  claim if result is some((larger, smaller)) {
    larger.anchor() == @anchor() and larger.count >= smaller.count
  }

  claim if result is some((larger, smaller)) {
    every home: Home {
      larger.homes().count_of(home) + smaller.homes().count_of(home) == @homes().count_of(home)
    }
  }

  (lower, upper) = match @parts {
    :fork(lower_group, upper_group) => (lower_group, upper_group)
    :leaf(homes) => {
      (lower_homes, upper_homes) = try cut_in_two(homes, @extent)
      (leaf(lower_homes), leaf(upper_homes))
    }
  }

  if lower.count >= upper.count { (lower, upper) } else { (upper, lower) }
}

// Adds the homes of each of the group's leaves, without copying them.
pub fn Group.add_leaves_to(self, edit leaves: List<[Home]>) {
  from self
  claim leaves.flat_map(homes => homes) == (old leaves).flat_map(homes => homes) + @homes()

  match @parts {
    :leaf(homes) => leaves.push(homes)
    :fork(lower, upper) => {
      lower.add_leaves_to(edit leaves)
      upper.add_leaves_to(edit leaves)
    }
  }
}

fn select_from(group: Frozen<Group>, search: Search) -> Frozen<Group>? {
  claim homes_of(result) == group.homes().filter(home => search.matches(home))

  match search.judge(group.extent) {
    :all_match => return group
    :none_match => return none
    :unknown => {}
  }

  match group.parts {
    :leaf(homes) => {
      matching = homes.filter(home => search.matches(home))
      if matching.is_empty() { none } else { leaf(matching) }
    }
    :fork(lower, upper) => {
      from_lower = select_from(lower, search) else return select_from(upper, search)
      from_upper = select_from(upper, search) else return from_lower
      fork(from_lower, from_upper)
    }
  }
}

pub type Tree { root: Frozen<Group>? }

pub spec fn Tree.homes(self) -> [Home] { homes_of(@root) }

pub fn Tree.count(self) -> Size {
  claim result == @homes().size

  if @root is some(group) { group.count } else { 0 }
}

pub fn Tree.new(take homes: List<Home>, leaf_size: Size = default_leaf_size) -> Tree {
  // No listing is lost or repeated.
  claim is_permutation(result.homes(), old homes)

  Tree { root: if homes.is_empty() { none } else { build(homes, leaf_size) } }
}

// Returns a group of just the homes that match, or none if no home does. So no count, price or
// place that's read from the result can be that of a home that was filtered out. Subtrees that
// match whole are shared and not copied.
pub fn Tree.select(self, search: Search) -> Frozen<Group>? {
  claim homes_of(result) == @homes().filter(home => search.matches(home))

  select_from(try @root, search)
}
