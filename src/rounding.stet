// Reads lengths as stations and the shop write them, which may be finer than the server keeps them.
import decimal
import format { Writer }
import json { Json }
import ./job { Millimeters }

const max_places = 20

pub table BadLength | reason: Str {
  malformed         | "must be a number"
  null              | "is null"
  too_fine          | "must have at most 20 digits after the point"
  too_large         | "is out of range"
}

// Reads a number to the nearest thousandth, with halves away from zero. It works from the digits,
// since a float could move them across a half.
pub fn read_millimeters(text: Str) -> Millimeters fails BadLength {
  claim if Millimeters.read(text) is some(exact) { succeeds and result == exact }

  if Millimeters.read(text) is some(exact) { return exact }

  written = decimal.split(text) else fail BadLength.malformed
  (digits, scale) = written.significant()
  if scale < -max_places { fail BadLength.too_fine }
  if digits.size + scale > 15 { fail BadLength.too_large }  // Its thousandths may not fit an Int.

  finest_units = i128.parse("0" + digits + "0".repeat(scale + max_places)) catch _ {
    panic("35 digits fit in an i128")
  }

  units = finest_units.div_round(10.pow(max_places - 3), :half_up) else never
  Millimeters.units(Int(if written.is_negative { -units } else { units }))
}

// Millimeters that are rounded as they're read from JSON.
pub type Rounded = Decimal(3)

pub Rounded is Json {
  fn put_to(self, edit out: json.Out, _: format.Levels) { out.put_digits(@text()) }

  fn get_from<I: format.Reader of json.In>(edit input: I, _: format.Levels) -> Rounded? {
    value = try input.json(source => Text(source))
    length = read_json(value) catch problem { return input.read_or_unfit(none, problem.reason) }
    Rounded.units(length.units)
  }
}

// Like any Decimal in JSON, a length may be in quotes if it has no exponent.
fn read_json(value: Str) -> Millimeters fails BadLength {
  if value == "null" { fail BadLength.null }
  quoted = json.try_decode<Text>(value) else return read_millimeters(value)
  if json.Number.of(quoted) is none or quoted.lower_ascii().has('e') { fail BadLength.malformed }
  read_millimeters(quoted)
}
