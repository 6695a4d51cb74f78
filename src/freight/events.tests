import ./samples {
  certified, inches, sent_weight, service, size, uncertified, weight, withdrawal, zone,
}

fn reading_json(finding: Str) -> Text {
  head = `{"type":"reading","shipment":"S","id":"a","device":"dock","certified":true,`
  head + `"at":"1970-01-01T01:05:00+01:00","finding":` + finding + "}"
}

fn read_finding(finding: Str) -> Event { json.decode<Event>(reading_json(finding)) }

test "each kind of event is read" {
  expect read_finding(`{"of":"weight","pallet":"p","pounds":612.5}`)
    == certified("a", 5, weight("p", 612.5))
  expect read_finding(`{"of":"dimensions","pallet":"p","inches":{"length":1,"width":2,"height":3}}`)
    == certified("a", 5, size("p", inches(1, 2, 3)))
  expect read_finding(`{"of":"zone","zone":"far"}`) == certified("a", 5, zone("far"))
  expect read_finding(`{"of":"service","service":"liftgate","provided":false}`)
    == certified("a", 5, service("liftgate", false))
  expect json.decode<Event>(`{"type":"withdrawal","shipment":"S","id":"a"}`) == withdrawal("a")
}

test "an impossible measurement is kept as one, and written back as it was rounded" {
  (sent, rounded) =
    each(("0", "0.00"), ("-1", "-1.00"), ("100000.005", "100000.01"), ("1e30", "1e30"))
  shape = each(
    `{"of":"weight","pallet":"p","pounds":N}`,
    `{"of":"dimensions","pallet":"p","inches":{"length":1.00,"width":N,"height":3.00}}`,
  )
  finding = json.decode_strict<Finding>(shape.replace("N", sent))
  expect finding.is_impossible()
  expect json.encode(finding) == shape.replace("N", rounded)
}

test "impossible readings are repeats only if their numbers are the same" {
  readings = ["1e30", "0", "2e30", "10e29", "0.004"].map(
    pounds => certified("a", 1, sent_weight("p", pounds))
  )
  expect in_standard_order(readings) == [readings[1], readings[0], readings[2]]
}

test "a reading has to say whether it's certified" {
  line = reading_json(`{"of":"zone","zone":"far"}`).replace(`"certified":true,`, "")
  expect json.decode<Event>(line) fails json.Error { path: "certified", .. }
}

test "repeats are dropped, but not a different reading with the same id" {
  first = certified("a", 1, weight("p", 100))
  clash = uncertified("a", 1, weight("p", 100))
  last = withdrawal("b")
  expect in_standard_order([last, first, clash, first, last]) == [first, clash, last]
}

test "no field of an event may be left out, except a withdrawal's device" {
  line = each(
    reading_json(`{"of":"weight","pallet":"p","pounds":612.5}`),
    reading_json(`{"of":"dimensions","pallet":"p","inches":{"length":1,"width":2,"height":3}}`),
    reading_json(`{"of":"zone","zone":"far"}`),
    reading_json(`{"of":"service","service":"liftgate","provided":false}`),
    Text(`{"type":"withdrawal","shipment":"S","id":"a"}`),
  )

  // `json.decode` skips a field that it doesn't know, so renaming one leaves it out.
  for at in 0..line.size {
    if not line[at..].starts_with(`":`) { continue }
    expect json.decode<Event>("{line[..at]}_{line[at..]}") fails json.Error { cause: :missing, .. }
  }
}
