// Reads the listings from CSV. One bad row rejects the whole file, since skipping it would quietly
// leave a home off the map.
import csv
import ./home { Home, Latitude, Longitude, units_per_degree }
import ./prices { PriceCell, read_price }

type LatitudeDegrees = F64 where -90.0 <= it <= 90.0, "must be from -90 to 90"
type LongitudeDegrees = F64 where -180.0 <= it <= 180.0, "must be from -180 to 180"

data Row is csv.Csv {
  id: u64,
  latitude: LatitudeDegrees,
  longitude: LongitudeDegrees,
  bedrooms: u8,
}

pub type BadText = no_last_line_break | not_utf8

pub BadText is Shown {
  fn text(self) -> LogLine {
    match self {
      :no_last_line_break => "the file lacks its last line break, and may be cut short"
      :not_utf8 => "it isn't UTF-8 text"
    }
  }
}

pub data MissingColumn { name: Text }

pub MissingColumn is Shown {
  fn text(self) -> LogLine { "there's no column named {@name}" }
}

pub data RepeatedId { line: Int }

pub RepeatedId is Shown {
  fn text(self) -> LogLine { "line {@line}: an earlier home has the same id" }
}

fn to_units(degrees: F64) -> Int {
  (degrees * F64(units_per_degree)).round().to_int() else panic("degrees are at most 180")
}

pub fn parse(file: [u8]) -> List<Home> {
  claim if succeeds { file.last() == '\n' }
  claim if succeeds {
    every i in 0..result.size {
      every j in 0..i { result[i].id != result[j].id }
    }
  }

  // What's left of a row can look whole. This comes first, since a cut can also split a character.
  if not file.ends_with("\n") { fail BadText.no_last_line_break }
  text = file.utf8() else fail BadText.not_utf8
  var reader = csv.named_reader(text, ','), homes = List<Home>(), ids = Set<u64>()

  // Otherwise any file of one line, such as an error message, would pass for a list of no homes.
  for name in csv.column_names<Row>() + csv.column_names<PriceCell>() {
    if not reader.names.has(name) { fail MissingColumn { name } }
  }

  while reader.next() {
    invariant every home in homes { ids.has(home.id) }

    (row, price) = (reader.decode<Row>(), read_price(reader))

    // A home that's listed twice would be counted twice.
    if not ids.add(row.id) { fail RepeatedId { line: reader.line } }
    homes.push(Home {
      id: row.id,
      latitude: Latitude(to_units(row.latitude)),
      longitude: Longitude(to_units(row.longitude)),
      price,
      bedrooms: row.bedrooms,
    })
  }

  homes
}
