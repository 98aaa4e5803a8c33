// A pin or a cluster: some groups of homes that are drawn as one.
import ./canvas { Canvas, place_of }
import ./extent { Range, is_price_range_of, union_of_prices }
import ./home { Home }
import ./tree { Group }

// The first group gives the marker its place, and the others were merged into it.
pub type Marker { pub readonly groups: List<Frozen<Group>>, drawn_at: Home }
  where not groups.is_empty()
  claim @drawn_at == @groups[0].anchor()

pub fn Marker.new(take group: Frozen<Group>, anchor: Home) -> Marker {
  proved require anchor == group.anchor()
  claim result.homes() == (old group).homes() and result.anchor() == anchor

  Marker { groups: [group], drawn_at: anchor }
}

pub spec fn Marker.homes(self) -> [Home] { @groups.flat_map(group => group.homes()) }

// What's counted in a marker is what's counted in its groups.
proof fn counts_add_up(groups: [Frozen<Group>]) {
  claim groups.flat_map(group => group.homes()).size == groups.sum(group => group.count)
  claim every home: Home {
    groups.flat_map(group => group.homes()).count_of(home)
      == groups.sum(group => group.homes().count_of(home))
  }
}

// The home that the marker is drawn at. A pin has no other.
pub fn Marker.anchor(self) -> Home {
  claim @homes().has(result)

  @drawn_at
}

pub fn Marker.count(self) -> Int {
  claim result == @homes().size

  proof counts_add_up(@groups)
  @groups.sum(group => group.count)
}

// The marker's homes, borrowed from the tree's leaves, since a copy of a million is slow to make.
pub fn Marker.leaves(self) -> List<[Home]> {
  claim result.flat_map(homes => homes) == @homes()

  var leaves = List<[Home]>()
  for group in @groups { group.add_leaves_to(edit leaves) }

  leaves
}

// Returns none if the homes are all on request.
pub fn Marker.prices(self) -> Range? {
  claim is_price_range_of(result, @homes())

  var prices: Range? = none
  for at, group in @groups {
    invariant is_price_range_of(prices, @groups[..at].flat_map(earlier => earlier.homes()))

    prices = union_of_prices(prices, group.extent.prices)
  }

  prices
}

// Whether a marker for each of its groups would overlap it.
pub spec fn Marker.is_gathered(self, canvas: Canvas) -> Bool {
  opaque
  every group in @groups {
    canvas.overlaps(place_of(@drawn_at), place_of(group.anchor()))
  }
}

pub fn Marker.merge(edit self, take group: Frozen<Group>) {
  claim @anchor() == old @anchor() and @homes() == old @homes() + (old group).homes()
  claim every canvas: Canvas {
    if (old self).is_gathered(canvas)
        and canvas.overlaps(place_of(@anchor()), place_of((old group).anchor())) {
      @is_gathered(canvas)
    }
  }

  @groups.push(group)
}

// Keeps just a part of the group at `slot`.
pub fn Marker.shrink(edit self, slot: Size, take part: Frozen<Group>) {
  require slot < @groups.size
  proved require part.anchor() == @groups[slot].anchor()
  claim @anchor() == old @anchor()
  claim every canvas: Canvas {
    if (old self).is_gathered(canvas) { @is_gathered(canvas) }
  }

  claim @homes().size == (old @homes()).size - (old @groups[slot]).count + (old part).count
  claim every home: Home {
    @homes().count_of(home)
      == (old @homes()).count_of(home)
        - (old @groups[slot]).homes().count_of(home)
        + (old part).homes().count_of(home)
  }

  proof counts_add_up(@groups)
  @groups[slot] = part
  proof counts_add_up(@groups)
}

// How many times the markers count this home, between them.
pub spec fn times_counted(markers: [Marker], home: Home) -> Int {
  markers.sum(marker => marker.homes().count_of(home))
}

pub spec fn total_count(markers: [Marker]) -> Int { markers.sum(marker => marker.homes().size) }
