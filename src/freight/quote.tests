import ./events { Finding }
import ./samples { sample_quote }

const quote_json: Str = `
  {"shipment":"S","tariff":"t","terms":{"fuel_percent":0},"declared":{
    "zone":"near","services":["residential"],
    "pallets":{"p":{"pounds":1,"inches":{"length":1,"width":1,"height":1}}}}}
  `

// Each name in that quote that a reading may correct, and a finding that does so.
table Named | name: Str       | finding: Str {
  zone      | `"near"`        | `{"of":"zone","zone":"near"}`
  pallet    | `"p"`           | `{"of":"weight","pallet":"p","pounds":2}`
  service   | `"residential"` | `{"of":"service","service":"residential","provided":false}`
}

test "a quote and a reading both take any name but an empty one" (place: Named, name: Text) {
  quote = json.try_decode<Quote>(quote_json.replace(place.name, json.quote(name)))
  finding = json.try_decode<Finding>(place.finding.replace(place.name, json.quote(name)))
  expect (quote is none, finding is none) == (name.is_empty(), name.is_empty())
}

test "a quote may leave out only its discount, its services, its total and when it closes" {
  bare = json.decode<Quote>(quote_json.replace(`"services"`, `"_"`))
  expect (bare.terms.discount_percent, bare.declared.services.size, bare.total) == (0, 0, none)
  expect bare.closes is none

  // `json.decode` skips a field that it doesn't know, so renaming one leaves it out.
  field = each(
    "shipment",
    "tariff",
    "terms",
    "fuel_percent",
    "declared",
    "zone",
    "pallets",
    "pounds",
    "inches",
    "length",
    "width",
    "height",
  )
  expect json.decode<Quote>(quote_json.replace("\"{field}\"", `"_"`)) fails json.Error {
    cause: :missing,
    ..,
  }
}

test "a null total counts as left out" {
  with_null = quote_json.replace(`"tariff"`, `"total":null,"tariff"`)
  expect json.decode_strict<Quote>(with_null) == json.decode_strict<Quote>(quote_json)
}

test "any quote reads back as it was written, with no nulls" (total: Dollars?, closes: Moment?) {
  quote = Quote { ..sample_quote(), total, closes }
  written = json.encode(quote)
  expect json.decode_strict<Quote>(written) == quote
  expect (written.contains("total"), written.contains("closes"))
    == (total is not none, closes is not none)
}
