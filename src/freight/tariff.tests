import ./samples { cube, inches, sample_tariff, tariff_json }

test "a class starts exactly at its density" {
  tariff = sample_tariff()
  expect tariff.class_of(0.01, cube()) == "250"
  expect tariff.class_of(383.99, cube()) == "250"
  expect tariff.class_of(384, cube()) == "100"
  expect tariff.class_of(959.99, cube()) == "100"
  expect tariff.class_of(960, cube()) == "70"
  expect tariff.class_of(960, inches(48, 48, 48.01)) == "100"
}

test "a class may start between two whole densities" {
  tariff = json.decode_strict<Tariff>(
    tariff_json
      .replace(`"from_density": 6`, `"from_density": 10.5`)
      .replace(`"from_density": 15`, `"from_density": 22.5`)
  )
  expect tariff.class_of(671.99, cube()) == "250"
  expect tariff.class_of(672, cube()) == "100"
  expect tariff.class_of(1439.99, cube()) == "100"
  expect tariff.class_of(1440, cube()) == "70"
}

test "the largest and smallest pallets have a class" {
  expect sample_tariff().class_of(100_000, inches(0.01, 0.01, 0.01)) == "70"
  expect sample_tariff().class_of(0.01, inches(1000, 1000, 1000)) == "250"
}

test "overlength is charged by the last tier that's reached" {
  tariff = sample_tariff()
  expect tariff.overlength_charge(95.99) == 0
  expect tariff.overlength_charge(96) == 90
  expect tariff.overlength_charge(144) == 150
}

// Why the sample is refused once `from` is replaced in it.
fn refusal(from: Str, to: Str) -> Text {
  _ = json.decode_strict<Tariff>(tariff_json.replace(from, to)) catch e { return "{e.reason}" }
  "accepted"
}

test refusal {
  `"70": 25`, `"77": 25`                      => "every bracket of every zone needs a rate for every class"
  `"from_density": 0`, `"from_density": 1`    => "must start at density 0, and rise"
  `"from_density": 15`, `"from_density": 6`   => "must start at density 0, and rise"
  `"from_pounds": 0`, `"from_pounds": 1`      => "must start at 0 pounds, and rise"
  `"from_pounds": 1000`, `"from_pounds": 500` => "must start at 0 pounds, and rise"
  `"from_inches": 144`, `"from_inches": 90`   => "must rise in length"
  `"maximum": 60`, `"maximum": 19`            => "the minimum is above the maximum"
  `"70": 25`, `"70": -25`                     => "must be 0 to 100000"
  `"70": 25`, `"70": 25.001`                  => "must have at most 2 digits after the point"
  `"inches": 1`, `"inches": -1`               => "can't be negative"
}

// `json.decode` skips a field that it doesn't know, so renaming one leaves it out.
fn without(field: Str) -> Tariff {
  json.decode<Tariff>(tariff_json.replace("\"{field}\"", `"_"`))
}

test "a field that sets a price is never guessed" {
  field = each(
    "tolerance",
    "pounds",
    "percent",
    "inches",
    "classes",
    "name",
    "from_density",
    "zones",
    "brackets",
    "from_pounds",
    "rates",
    "from_inches",
    "charge",
  )
  expect without(field) fails json.Error { cause: :missing, .. }
}

test "a charge that's left out is nothing" {
  expect without("minimum_charge").zones["near"].minimum_charge == 0
  expect without("per_hundredweight").services["liftgate"].per_hundredweight == 0
  no_minimum = json.decode_strict<Tariff>(tariff_json.replace(`"minimum": 20, `, ""))
  expect no_minimum.services["liftgate"].minimum == 0
  expect without("maximum").services["liftgate"].maximum is none
  expect without("services").services.is_empty()
  expect without("overlength").overlength.is_empty()
}

type ClassName = a | b | c | d
type ClassNames = List<ClassName> where 1 <= it.size <= 5

test "classes are accepted just if a name, and so a rate, belongs to one of them" (
  names: ClassNames,
) {
  classes = List.filled_by(names.size, i => "\{\"name\":\"{names[i]}\",\"from_density\":{i}}")
  written = `{"tolerance":{"pounds":0,"percent":0,"inches":0},"zones":{},"classes":[`
    + classes.join(",")
    + "]}"
  expect (json.try_decode<Tariff>(written) is not none)
    == names.all(name => names.count(other => other == name) == 1)
}

// How one of a service's prices is written.
type Written = left_out | null | zero | five

test "a service is accepted just if it gives a price, and is then read as it was written" {
  (rate, minimum, maximum) = (each(Written.all), each(Written.all), each(Written.all))
  fields = [("per_hundredweight", rate), ("minimum", minimum), ("maximum", maximum)].filter_map(
    ((name, written)) => match written {
      :left_out => none
      :null => "\"{name}\":null"
      :zero => "\"{name}\":0"
      :five => "\"{name}\":5"
    }
  )

  found = json.try_decode<Tariff>(tariff_json.replace(`"minimum": 35`, fields.join(",")))
  is_sound = [rate, minimum].any(written => written != :left_out)
    and not [rate, minimum].has(:null)
    and (minimum, maximum) != (:five, :zero)
  expect (found is not none) == is_sound
  if found is some(tariff) {
    expect tariff.services["residential"] == Service {
      per_hundredweight: if rate == :five { 5 } else { 0 },
      minimum: if minimum == :five { 5 } else { 0 },
      maximum: match maximum {
        :five => 5
        :zero => 0
        else => none
      },
    }

    expect json.decode_strict<Tariff>(json.encode(tariff)) == tariff
  }
}
