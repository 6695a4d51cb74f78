import ./samples {
  certified, cube, inches, service, size, uncertified, weight, withdrawal, withdrawal_for, zone,
}

fn governing_ids(reported: [Event], closes: Moment? = none) -> Text {
  governing(reported, "S", closes).map((_, reading) => reading.id).join(" ")
}

test "a certified reading beats an uncertified one, however late that is" {
  expect governing_ids([
    certified("a", 1, weight("p", 500)),
    uncertified("b", 99_999_999, weight("p", 400)),
  ]) == "a"
  expect governing_ids([uncertified("b", 2, weight("p", 400)), certified("a", 1, weight("p", 500))])
    == "a"
}

test "among equals the later governs" {
  expect governing_ids([certified("a", 1, weight("p", 400)), certified("b", 2, weight("p", 500))])
    == "b"
  expect governing_ids([uncertified("a", 2, zone("far")), uncertified("b", 1, zone("near"))]) == "a"
}

test "at the same instant, the one that reports less governs" {
  expect governing_ids([certified("a", 1, weight("p", 500)), certified("b", 1, weight("p", 400))])
    == "b"
  expect governing_ids([
    certified("a", 1, size("p", cube())),
    certified("b", 1, size("p", inches(60, 40, 40))),
  ]) == "b"
  expect governing_ids([
    certified("a", 1, service("x", true)),
    certified("b", 1, service("x", false)),
  ]) == "b"
}

test "each pallet's weight and dimensions are decided separately" {
  expect governing_ids([
    certified("a", 1, weight("p", 500)),
    uncertified("b", 1, size("p", cube())),
    uncertified("c", 1, weight("q", 500)),
  ]) == "a b c"
}

test "a withdrawal uncovers the next best, whenever it arrives" {
  best = certified("a", 1, weight("p", 500))
  next = uncertified("b", 1, weight("p", 400))
  expect governing_ids([best, next, withdrawal("a")]) == "b"
  expect governing_ids([withdrawal("a"), best, next]) == "b"
  expect governing_ids([best, withdrawal("a"), best]) == ""
}

test "a withdrawal that names a device takes only that device's readings, whenever they arrive" {
  dock = certified("a", 1, weight("p", 500))
  forklift = uncertified("a", 1, weight("q", 400))
  gone = withdrawal_for("forklift", "a")
  expect governing([dock, forklift, gone], "S", none).values().map(reading => reading.device)
    == ["dock"]
  expect governing_ids([gone, forklift, uncertified("a", 2, zone("far"))]) == ""
  expect governing_ids([gone, uncertified("b", 2, zone("far"))]) == "b"
  expect governing_ids([forklift, withdrawal_for("forklift", "a", shipment: "T")]) == "a"
}

test "another shipment's events don't count, even with the same ids" {
  expect governing_ids([
    certified("a", 1, weight("p", 500)),
    withdrawal("a", shipment: "T"),
    certified("b", 2, weight("p", 400), shipment: "T"),
  ]) == "a"
}

test "a late reading never governs, but a certified one keeps an uncertified one from doing so" {
  reported = [
    uncertified("a", 1, weight("p", 500)),
    certified("b", 2, weight("p", 400)),
    certified("c", 3, weight("p", 450)),
  ]
  expect [0, 1, 2, 3].map(minute => governing_ids(reported, samples.at(minute)))
    == ["", "", "b", "c"]
  expect governing_ids(reported + [withdrawal("b"), withdrawal("c")], samples.at(1)) == "a"
}

test "a late reading wins only over an uncertified one or another late one" {
  (first, second, winner) = each(
    (certified("a", 1, zone("far")), certified("b", 2, zone("far")), "a"),
    (uncertified("a", 1, zone("far")), uncertified("b", 2, zone("far")), "a"),
    (uncertified("a", 1, zone("far")), certified("b", 2, zone("far")), "b"),
    (certified("a", 2, zone("far")), certified("b", 3, zone("far")), "b"),
  )
  expect winners(each([first, second], [second, first]), "S", samples.at(1))[:zone].id == winner
}

test "a late reading doesn't change the order of those that govern" {
  reported = [
    certified("a", 2, weight("p", 500)),
    certified("b", 1, weight("q", 500)),
    certified("c", 1, weight("p", 500)),
  ]
  expect governing_ids(reported, samples.at(1)) == "b c"
}
