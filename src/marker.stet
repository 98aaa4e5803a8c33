// A pin or a cluster: some groups of homes that are drawn as one.
import ./extent { Range }
import ./home { Home }
import ./tree { Group }

// The first group gives the marker its place, and the others were merged into it.
pub data Marker { groups: List<Frozen<Group>> } where not groups.is_empty()

// The home that the marker is drawn at. A pin has no other.
pub fn Marker.anchor(self) -> Home { @groups[0].anchor }

pub fn Marker.count(self) -> Int { @groups.sum(group => group.count) }

pub fn Marker.prices(self) -> Range {
  var prices = @groups[0].extent.prices
  for group in @groups { prices = prices.union(group.extent.prices) }

  prices
}
