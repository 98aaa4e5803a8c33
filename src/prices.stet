// Reads the price in a row of the listings.
import csv
import ./home { Price }

// The CSV library reads a price apart from the rest of its row, and only as a last resort. It would
// refuse a cell of only spaces, even in an optional field, and also some ways of writing zero or a
// whole number, such as 0E-8 and 450000.000.
pub data PriceCell is csv.Csv { price: u32 }

// What a cell says, as far as can be told without the library.
type Reading = on_request | whole(Price) | may_be_thousands | other

// The CSV library allows these around any number.
const padding = ascii_set(" \t")

// This goes by the digits, since a tiny number such as 1e-400 is also 0 as a float.
fn is_zero(number: Str) -> Bool {
  after_zeros = number.bytes.first_where(byte => byte is '1'..='9' | 'e' | 'E')
  after_zeros is none | some('e' | 'E') and number.to_float() is not none
}

// If a price's digits are followed by a point and nothing but zeros, returns it and their number.
fn cut_at_point(number: Str) -> (Price, Size)? {
  (digits, fraction) = number.cut('.')
  zeros = try fraction
  price = try Price.of(try digits.to_u64())
  if zeros.bytes.all(byte => byte == '0') { (price, zeros.size) } else { none }
}

// No cell passes two of these tests, so their order is only for speed: most prices are plain
// digits, which need no trimming or cutting.
fn reading_of(cell: Str) -> Reading {
  if cell.bytes.all(byte => byte == ' ') { return :on_request }
  if cell.to_u64() is some(digits) and Price.of(digits) is some(price) { return :whole(price) }
  number = cell.trim_chars(padding)
  if cut_at_point(number) is some((price, zero_count)) {
    // In much of Europe, 450.000 is 450,000.
    return if price <= 999 and zero_count == 3 { :may_be_thousands } else { :whole(price) }
  }

  if is_zero(number) { :on_request } else { :other }
}

// Returns none if the price is on request, and fails if it's bad.
pub fn read_price(reader: csv.Reader) -> Price? {
  match reading_of(reader.get("price") else panic("the header was checked")) {
    :on_request => none
    :whole(price) => price
    // The library has to come last, since it refuses some of the cells above. It reads a few other
    // forms, such as 4.5e+05, and says what's wrong with the rest, which include 450.000.
    :may_be_thousands | :other => Price.of(reader.decode<PriceCell>().price)
  }
}
