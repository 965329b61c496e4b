// Reading what people type, and writing lengths back for them.
import unicode
import ./books { Thickness, Width, max_thickness, max_width }

// Reads centimeters, as in "2.5", "2,5" or "2.5 cm", to the nearest millimeter.
fn millimeters(text: Str) -> Int? {
  typed = unicode.trim(text)
  number = unicode.trim(typed.strip_suffix("cm") else typed.strip_suffix("см") else typed)
  if not number.bytes.all(byte => byte.is_digit() or byte is '.' | ',') { return none }
  (try number.replace(",", ".").to_float() * 10.0).round().to_int()
}

pub fn read_thickness(text: Str) -> Thickness? { Thickness.of(try millimeters(text)) }

pub fn read_width(text: Str) -> Width? { Width.of(try millimeters(text)) }

pub const thickness_rule =
  "A thickness is a number of centimeters, from 0.1 to {max_thickness / 10}."

pub const width_rule = "A width is a number of centimeters, up to {max_width / 10}."

// A length in centimeters, without the unit.
pub fn centimeters(length: Int) -> Text {
  if length % 10 == 0 { "{length / 10}" } else { (F64(length) / 10.0).to_fixed(1) }
}

// A name on one line, without the bar that separates a listing's columns.
pub fn tidy(text: Str) -> Text { unicode.words(text).join(" ").replace("|", "/") }
