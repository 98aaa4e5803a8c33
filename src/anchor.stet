// Where a cluster belongs: go to the half that has more homes, or to the lower one on a tie, until
// one spot is left. This is only for claims, and uses none of the tree's code.
import ./home { Home }

// Whether `home` is at or below the middle of the longer side of the box around `homes`.
pub spec fn is_in_lower_half(home: Home, homes: [Home]) -> Bool {
  opaque
  longitudes = homes.map(each => Int(each.longitude))
  latitudes = homes.map(each => Int(each.latitude))
  (west, east) = (longitudes.min() else 0, longitudes.max() else 0)
  (south, north) = (latitudes.min() else 0, latitudes.max() else 0)
  if east - west >= north - south {
    2 * home.longitude <= west + east
  } else {
    2 * home.latitude <= south + north
  }
}

// A home at the spot where a cluster of these homes belongs, or none if there are no homes.
pub spec fn anchor_among(homes: [Home]) -> Home? {
  decreases homes.size
  claim if result is some(home) { homes.has(home) } else { homes.is_empty() }

  lower = homes.filter(home => is_in_lower_half(home, homes))
  upper = homes.filter(home => not is_in_lower_half(home, homes))
  if lower.size == homes.size or upper.size == homes.size { return homes.first() }
  anchor_among(if lower.size >= upper.size { lower } else { upper })
}
