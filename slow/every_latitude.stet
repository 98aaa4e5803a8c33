// The proof that a lone home gets its pin takes it as given that `northing` never falls as the
// latitude rises. This tries all 1,800,000,001 latitudes, which takes minutes on one core.
// Run it with `stet run slow/every_latitude.stet` after a change to `northing` or to Stet.
import parallel
import /src/screen { northing }

const pole = 900_000_000
const batch_size = 1_000_000

fn falls_in(batch: Int) -> Bool {
  start = batch * batch_size - pole
  var last = northing(start)
  for latitude in start + 1..=start + batch_size {
    next = northing(latitude)
    if next < last { return true }
    last = next
  }

  false
}

fn main() -> u8 {
  batch = parallel.filled_by(2 * pole / batch_size, falls_in).find(true) else return 0
  Log.line("northing falls within a tenth of a degree north of {batch * batch_size - pole}")
  1
}
