// Money and measures. All are exact decimals, and the ranged ones are what a request may hold.
import format
import json { Json, RawJson }

pub type Pesos = Decimal(2)
pub type Amount = Pesos where 0 <= it <= 1_000_000_000
pub type Price = Pesos where 0 < it <= 1_000_000_000

// The largest Amount, in centavos. Only claims use this, so that the limit which they state doesn't
// come from the code that they check.
pub const max_centavos = 100_000_000_000

// In Argentina 500.000 is half a million, and in JSON it's 500, so no field of pesos accepts it.
pub Pesos is Json {
  fn put_to(self, edit out: json.Out, _: format.Levels) { out.put_units(@units, 2) }

  fn get_from<I: format.Reader of json.In>(edit input: I, _: format.Levels) -> Pesos? {
    if input.own(next_spelling) is some(written) and has_thousands_point(written) {
      _ = try input.skip()
      return input.read_or_unfit(none, "must leave out the thousands point")
    }

    Pesos.units(try input.units(2))
  }
}

// Returns the next value as it's written, less any quotes, and leaves it to be read.
fn next_spelling(edit input: json.In) -> Text? {
  var ahead = copy input
  raw = try json.get<RawJson>(edit ahead)
  json.unquote(raw.text()) else raw.json()
}

fn has_thousands_point(written: Str) -> Bool {
  (whole, some(fraction)) = written.cut('.') else return false
  1 <= whole.size <= 3
    and not whole.starts_with("0")
    and fraction.size == 3
    and whole.bytes.all(byte => byte.is_digit())
    and fraction.bytes.all(byte => byte.is_digit())
}

// A change in a price or a target. Its `units` are hundredths of a percent, so to raise something
// by it, multiply by `hundred_percent + units` and divide by `hundred_percent`.
pub type Percentage = Decimal(2)
pub const hundred_percent = 10_000

// The code and its claims both use that constant, so they'd agree even if it were wrong.
claim every percentage: Percentage { (percentage == 100) == (percentage.units == hundred_percent) }

// Servings of a dish. A platter may hold a fraction of one.
pub type Portions = Decimal(2)
pub type PartPortions = Portions where 0 < it <= 100

// Of an ingredient, in its own unit: kilos, liters or pieces.
pub type Quantity = Decimal(3)
pub type LotQuantity = Quantity where 0 < it <= 100_000
pub type PlateQuantity = Quantity where 0 < it <= 1_000
