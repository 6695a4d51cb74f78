// The number in a weight or a side that a device sent. Unlike a quote's, it may be any number.
import decimal
import format
import json { Json }
import ./units { Inches, PalletWeight, Pounds, Side }

// It's kept as a JSON number, with one spelling for each value, since it may not fit in 64 bits.
pub type Measurement { pub readonly spelling: Text }

pub Measurement is Equal

pub fn Measurement.from_hundredths(count: Int) -> Measurement {
  Measurement { spelling: decimal.text(count, 2) }
}

// A number with more is kept as it is, since rounding couldn't make it possible.
const max_whole_digits = 15

// Rounds a number such as 650.125 or 6.5e2 to two places, with a half going away from 0.
pub fn Measurement.read(number: Str) -> Measurement? {
  // Most numbers need no rounding.
  if decimal.read(number, 2) is some(count) and 0 <= count < 10.pow(max_whole_digits + 2) {
    return Measurement.from_hundredths(count)
  }

  written = try decimal.split(number)
  (digits, power) = written.significant()
  if digits.is_empty() { return Measurement.from_hundredths(0) }

  whole_digits = digits.size + power
  if whole_digits > max_whole_digits {
    sign = if written.is_negative { "-" } else { "" }
    return Measurement { spelling: "{sign}{digits}e{power}" }
  }

  // No digit after the third place can change the answer.
  kept = max(whole_digits + 3, 0)
  thousandths = try "0{digits.first_bytes(kept).pad_end(kept, '0')}".to_int()
  hundredths = thousandths / 10 + if thousandths % 10 >= 5 { 1 } else { 0 }
  Measurement.from_hundredths(if written.is_negative { -hundredths } else { hundredths })
}

// These return none if the measurement is impossible.
pub fn Measurement.as_weight(self) -> PalletWeight? { PalletWeight.of(try Pounds.read(@spelling)) }
pub fn Measurement.as_side(self) -> Side? { Side.of(try Inches.read(@spelling)) }

pub Measurement is Shown {
  fn text(self) -> Text {
    if @spelling.has('e') { @spelling } else { @spelling.without_trailing_zeros() }
  }
}

pub Measurement is Json {
  fn put_to(self, edit out: json.Out, _: format.Levels) {
    out.put_json(text => text.add(@spelling))
  }

  fn get_from<I: format.Reader of json.In>(edit input: I, _: format.Levels) -> Measurement? {
    source = try input.json(raw => Text(raw))
    if from_json(source) is some(measurement) { return measurement }

    // What isn't a number is refused in the same words as in a quote.
    if source == "null" { return input.read_or_unfit(none, "is null") }
    starts_like_a_number = source.get(1) is some('0'..='9' | '-') and source.starts_with(`"`)
    input.read_or_unfit(none, if starts_like_a_number { "isn't valid" } else { "must be a number" })
  }
}

// As in a quote, a number may be in quotation marks if it has no exponent.
fn from_json(source: Str) -> Measurement? {
  if not source.starts_with(`"`) { return Measurement.read(source) }
  number = try json.Number.of(try json.unquote(source))
  if number.source.lower_ascii().has('e') { none } else { Measurement.read(number.source) }
}
