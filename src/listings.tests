pub const header = "id,latitude,longitude,price,bedrooms\n"

fn failure(file: [u8]) -> Text {
  _ = parse(file) catch e { return "{e}" }
  "accepted"
}

test "columns are found by name, and degrees are rounded to seven places" {
  expect parse("price,agent,bedrooms,longitude,latitude,id\n450000,Ann,3,-122.33206999999,47.6,7\n")
    == [
      Home { id: 7, latitude: 476_000_000, longitude: -1_223_320_700, price: 450_000, bedrooms: 3 },
    ]
}

test "every column's extremes are accepted" {
  expect parse("{header}0,-90,-180,0,0\n18446744073709551615,90,180,4294967295,255\n").size == 2
}

test "a point and three zeros are still refused in the other whole columns" {
  expect failure(header + each("1000.000,0,0,1,1\n", "1,0,0,1,0.000\n")).contains("whole number")
}

test "a file without the price column is rejected, even if it has no rows" {
  expect failure("id,latitude,longitude,bedrooms\n{each("", "1,0,0,1\n")}")
    == "there's no column named price"
}

test "a file may have no homes" { expect parse(header).is_empty() }

test "a file without the header is rejected, even if it has no rows" {
  expect failure(each("\n", "export failed\n")) == "there's no column named id"
}

test "an empty file lacks its last line break" {
  expect failure("") == "the file lacks its last line break, and may be cut short"
}

test "a file that isn't UTF-8 is rejected" {
  expect failure(concat([header, "€".bytes[..2], "\n"])) == "it isn't UTF-8 text"
}

test "a bad row rejects the file, and is named by its line" {
  row = each(
    "2,90.1,0,1,1",
    "2,0,-180.1,1,1",
    "2,NaN,0,1,1",
    "2,0,0,-1,1",
    "2,0,0,4294967296,1",
    "2,0,0,POA,1",
    "2,0,0,\t,1",
    "2,0,0,1,",
    "2,0,0,   ,   ",
    "2,0,0,1,256",
    "2,0,0,1",
    "1,5,5,5,5",
  )
  expect failure("{header}1,0,0,1,1\n{row}\n").contains("line 3")
}

type Ending = lf | crlf

// The note is ignored, and has a line break and a character of several bytes to cut inside.
fn file_with_notes(rows: [(u32, u8)], last_column: Int, ending: Ending) -> Text {
  var lines: List<List<Text>> = [["id", "latitude", "longitude", "price", "bedrooms", "note"]]
  for at, (price, bedrooms) in rows {
    lines.push(["{100 + at}", "47.65", "-122.35", "{price}", "{bedrooms}", "\"5 €\nor so\""])
  }

  for edit cells in lines { cells.swap(last_column, 5) }

  lines.map(cells => cells.join(",") + if ending is :lf { "\n" } else { "\r\n" }).join("")
}

test "wherever a file is cut, it's rejected or gives its first homes unchanged" (
  rows: [(u32, u8); 3],
  ending: Ending,
) {
  file = file_with_notes(rows, last_column: each(0..6), ending)
  all_homes = parse(file)
  expect all_homes.size == 3
  for size in 0..file.size {
    homes = parse(file.bytes[..size]) catch _ { continue }
    expect homes == all_homes[..homes.size]
  }
}
