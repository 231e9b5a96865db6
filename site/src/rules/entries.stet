// Reads the numbers that the tuner types, and says what's wrong with one that can't be used.
import ./keyboard { Width, inch, mm }
import ./tuning { Cents, Fork, Hundredths, Reference, without_zeros }

pub table Unit | label: Str | length: Int | places: Int | limits: Str {
  millimeters  | "mm"       | mm          | 3           | "900 to 1400"
  inches       | "inches"   | inch        | 4           | "35.5 to 55"
}

pub data Refusal { reason: Text }

fn refusal(typed: Str, wanted: Str) -> Refusal {
  start: Text = if typed.is_blank() { "That was blank" } else { "“{typed.trim()}” wasn’t used" }
  Refusal { reason: "{start}. Enter {wanted}." }
}

// A decimal comma and a typeset minus sign are accepted, since offsets are often pasted.
fn read_decimal(typed: Str) -> F64? { typed.trim().replace(",", ".").replace("−", "-").to_float() }

// A tape in inches is read in fractions, such as "48 1/4".
fn read_measure(typed: Str) -> F64? {
  (whole, some(fraction)) = typed.trim().cut(' ') else return read_decimal(typed)
  (above, some(below)) = fraction.trim().cut('/') else return none
  (numerator, denominator) = (try above.to_int(), try below.to_int())
  if not (0 <= numerator < denominator) { return none }
  F64(try whole.to_int()) + F64(numerator) / F64(denominator)
}

fn read_hundredths(typed: Str) -> Hundredths? {
  number = try read_decimal(typed)
  Hundredths.units(try (number * 100.0).round().to_int())
}

pub fn read_width(typed: Str, unit: Unit) -> Width {
  if read_measure(typed) is some(number)
      and (number * F64(unit.length)).round().to_int() is some(length)
      and Width.of(length) is some(width) {
    return width
  }

  fail refusal(typed, "a width from {unit.limits} {unit.label}")
}

pub fn show_width(width: Width, unit: Unit) -> Text {
  "{(F64(width) / F64(unit.length)).round_to(unit.places)}"
}

pub fn read_pitch(typed: Str, fork: Fork) -> Reference {
  if read_hundredths(typed) is some(hertz) and fork.lowest <= hertz <= fork.highest {
    return Reference { fork, hertz }
  }

  fail refusal(
    typed,
    "a pitch from {without_zeros(fork.lowest)} to {without_zeros(fork.highest)} Hz",
  )
}

pub fn read_offset(typed: Str) -> Cents {
  if typed.is_blank() { return 0 }
  if read_hundredths(typed) is some(number) and Cents.of(number) is some(cents) { return cents }
  fail refusal(typed, "an offset from -50 to 50 cents")
}
