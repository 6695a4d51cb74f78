fn rounded(source: Str) -> Text { json.encode(json.decode<Measurement>(source)) }

test rounded {
  "650"                                => "650.00"
  "650.125"                            => "650.13"
  "612.004999999999999999999999999999" => "612.00"
  "612.005"                            => "612.01"
  "999.995"                            => "1000.00"
  "0.004"                              => "0.00"
  "0.005"                              => "0.01"
  "0.0005"                             => "0.00"
  "-0.004"                             => "0.00"
  "-5.005"                             => "-5.01"
  "6.50125E+2"                         => "650.13"
  "65e0001"                            => "650.00"
  "0.0000000000000000000000000065e29"  => "650.00"
  "0e9999"                             => "0.00"
  "1e-99999999999999999999"            => "0.00"
  "999999999999999.995"                => "1000000000000000.00"
  "1e30"                               => "1e30"
  "-10.0E29"                           => "-1e30"
  `"650.125"`                          => "650.13"
  `"6\u00350"`                         => "650.00"
}

test "the limits apply after rounding" {
  expect json.decode<Measurement>("100000.004").as_weight() == 100_000
  expect json.decode<Measurement>("1000.004").as_side() == 1000
  expect json.decode<Measurement>("1000.005").as_side() is none
  expect json.decode<Measurement>(each("0.004", "100000.005", "1e99999999999999999999")).as_weight()
    is none
}

fn refusal<T: Json + Owned>(source: Str) -> Text? {
  _ = json.decode<List<T>>("[{source}]") catch error { return "{error}" }
  none
}

test "what isn't a number is refused as it is in a quote" {
  source = each(
    "null",
    "true",
    "[1]",
    `{}`,
    `""`,
    `"heavy"`,
    `"NaN"`,
    `"+5"`,
    `"5."`,
    `"05"`,
    `" 5"`,
    `"5e2"`,
    `"5E2"`,
    `"-"`,
  )
  expect refusal<Measurement>(source) is not none
  expect refusal<Measurement>(source) == refusal<Pounds>(source)
}

type Symbol = Int where 0 <= it <= 7
type Symbols = List<Symbol> where it.size <= 8

test "whatever a quote would take is read the same" (symbols: Symbols, is_quoted: Bool) {
  text = symbols.map(at => "0159.-+e"[at..at + 1]).join("")
  source = if is_quoted { json.quote(text) } else { text }
  if json.try_decode<Pounds>(source) is some(pounds) {
    expect Pounds.read(rounded(source)) == pounds
  }
}
