import ./listings { header, parse }

test "a price that's blank, only spaces or 0 is on request" {
  cell = each("", " ", "   ", `""`, `"  "`, "0", " 0.0 ")
  expect parse("{header}1,0,0,{cell},3\n2,0,0, 1 ,3\n").map(home => home.price) == [none, 1]
}

// Returns 0 for a price that's on request, and none if the file is rejected.
fn price_in(cell: Str) -> u32? {
  homes = parse("{header}1,0,0,{cell},3\n") catch _ { return none }
  homes[0].price else 0
}

// A price is put together from its parts, so what it means is known without reading it.
data Spelling { sign: Str, digits: Str, fraction: Str, exponent: Str }

fn Spelling.cell(self) -> Text { "{@sign}{@digits}{@fraction}{@exponent}" }

fn Spelling.meaning(self, whole: Int) -> u32? {
  has_only_zeros_after_point = @fraction.bytes.all(byte => byte is '.' | '0')
  has_digit = not @digits.is_empty() or @fraction.size > 1
  if whole == 0 and has_only_zeros_after_point and has_digit { return 0 }
  if whole > 0 and has_only_zeros_after_point and @sign == "" and @exponent == "" {
    return if whole <= 999 and @fraction == ".000" { none } else { u32.of(whole) }
  }

  // Any other is read as the CSV library reads a whole number.
  cells = csv.decode<PriceCell>("price,\n{@cell()},\n", ',') catch _ { return none }
  cells[0].price
}

fn expect_each_spelling_is_read(digits: Str, whole: Int) {
  for sign in ["", "+", "-"] {
    for fraction in ["", ".", ".0", ".00", ".000", ".0000", ".5", ".001", ".000001"] {
      for exponent in ["", "e0", "e5", "E-8", "e+03", "E+03", "e-400", "e99999999999999999999"] {
        spelling = Spelling { sign, digits, fraction, exponent }
        cell = spelling.cell()
        if cell.is_empty() { continue }
        expect (cell, price_in(cell)) == (cell, spelling.meaning(whole))
        expect price_in(" \t{cell}\t ") == price_in(cell)
      }
    }
  }
}

test "a price is read rightly with any sign, point and exponent" (
  whole: u32,
  has_leading_zeros: Bool,
) {
  expect_each_spelling_is_read(if has_leading_zeros { "00{whole}" } else { "{whole}" }, whole)
}

test "the prices at each limit are read rightly in every spelling" {
  expect_each_spelling_is_read("", 0)
  whole = each(0, 1, 999, 1000, 4_294_967_295, 4_294_967_296)
  expect_each_spelling_is_read("{each("", "000")}{whole}", whole)
}

test "a price that only looks like zero rejects the file" {
  expect price_in(
    each("0e", "0e+", "0e0e0", "0e0.0", "0.0.0", "--0", "0-", "0 0", "0x0", "nan", "inf")
  ) is none
}
