import ./samples {
  certified, inches, sample_quote, sample_tariffs, sent_height, sent_weight, service, size,
  uncertified, weight, withdrawal, withdrawal_for, zone,
}
import ./units { PalletWeight }

fn rebilled(reported: [Event]) -> Adjustment { rebill(sample_tariffs(), sample_quote(), reported) }

// The net adjustment, and the ids that it cites.
fn summary(reported: [Event]) -> (Dollars, Text) {
  adjustment = rebilled(reported)
  (adjustment.net, adjustment.cited.map(reading => reading.id).join(" "))
}

test "the quote stands with no events, or with small differences" {
  expect summary([]) == (0, "")

  // These would be class 250 if they were applied.
  expect summary([
    certified("a", 1, weight("p", 390)),
    certified("b", 1, size("p", inches(49, 49, 49))),
  ]) == (0, "")
}

test "a heavier pallet raises the linehaul and the fuel" {
  expect summary([certified("a", 1, weight("p", 430))]) == (13.20, "a")
}

test "a lighter pallet earns a credit" {
  expect summary([certified("a", 1, weight("q", 288))]) == (-5.28, "a")
}

test "a reweigh near or into a higher bracket lowers both pallets' rates" {
  expect summary([certified("a", 1, weight("p", 480))]) == (22, "a")
  expect summary([certified("a", 1, weight("p", 720))]) == (28.60, "a")
}

fn billed_with_p_at(pounds: PalletWeight) -> Dollars {
  rebilled([certified("a", 1, weight("p", pounds))]).billed.total
}

test "just short of a bracket, the bill is what it would be at that bracket's minimum" {
  expect billed_with_p_at(each(450, 699.99)) == billed_with_p_at(700)
  expect billed_with_p_at(449) < billed_with_p_at(700)
}

test "a larger pallet falls into a dearer class" {
  expect summary([certified("a", 1, size("p", inches(48, 48, 60)))]) == (154, "a")
}

test "corrected delivery details are billed, and a service follows the corrected weight" {
  expect summary([uncertified("a", 1, zone("far"))]) == (77, "a")
  expect summary([uncertified("a", 1, service("residential", false))]) == (-35, "a")
  expect summary([uncertified("a", 1, service("liftgate", true))]) == (35, "a")
  expect summary([
    uncertified("a", 1, service("liftgate", true)),
    certified("b", 1, weight("p", 430)),
  ]) == (49.70, "a b")
}

test "corrections that cancel out are still cited" {
  expect summary([certified("a", 1, weight("p", 412)), certified("b", 1, weight("q", 288))])
    == (0, "a b")
}

test "a certified reading within tolerance shields the quote from an uncertified one" {
  reported = [certified("a", 1, weight("p", 405)), uncertified("b", 2, weight("p", 430))]
  expect summary(reported) == (0, "")
  expect summary(reported + [withdrawal("a")]) == (13.20, "b")
}

test "an uncertified device can't displace a certified reading by reusing its id" {
  expect summary([certified("a", 1, weight("p", 430)), uncertified("a", 2, weight("p", 900))])
    == (13.20, "a")
}

test "the same difference, reported under two ids, is billed once" {
  expect summary([certified("b", 1, weight("p", 430)), certified("a", 1, weight("p", 430))])
    == (13.20, "a")
}

test "a light pallet keeps its class, though more weight would be denser and cheaper" {
  // 383 lb at class 250's $60 and 617 lb at class 100's $30, plus 10% for fuel and a $35 service.
  expect billed_with_p_at(383) == 491.39
  expect billed_with_p_at(700) == 365
}

test "a size within tolerance isn't used for the class, even when the weight is corrected" {
  reweigh = certified("a", 1, weight("p", 383))
  scan = certified("b", 1, size("p", inches(48, 48, 47)))
  expect rebilled([reweigh, scan]).billed.pallets[0].class == "250"
  expect sample_tariffs()["t"].class_of(383, inches(48, 48, 47)) == "100"
}

test "a withdrawal of an id that two devices used holds the shipment, whatever they found" {
  found = each(weight("p", 9000), weight("p", 400), weight("x", 1), zone("near"))
  reported = [certified("a", 1, weight("p", 400)), uncertified("a", 1, found), withdrawal("a")]
  expect rebilled(reported) fails :unclear_withdrawal("a")
  expect rebilled(
    reported + [withdrawal_for(each("dock", "forklift"), "a"), withdrawal_for("crane", "a")]
  ) fails :unclear_withdrawal("a")
  expect summary(reported + [withdrawal_for("dock", "a"), withdrawal_for("forklift", "a")])
    == (0, "")
}

test "a withdrawal is clear if one device used its id twice, or another used it elsewhere" {
  expect summary([
    certified("a", 1, weight("p", 430)),
    certified("a", 2, weight("q", 430)),
    uncertified("a", 1, weight("p", 430), shipment: "T"),
    withdrawal("a"),
  ]) == (0, "")
}

test "an impossible reading comes first in a tie, even if it's too large" {
  (possible, impossible) = each(
    (weight("p", 0.01), sent_weight("p", "1e30")),
    (size("p", inches(1, 1, 1)), sent_height("p", "1000.01")),
  )
  expect rebilled([
    certified("a", 1, possible),
    certified("z", 1, impossible),
  ]) fails :impossible_reading("z")
}

test "a good size doesn't outrank an impossible weight" {
  expect rebilled([
    uncertified("z", 1, sent_weight("p", "0")),
    certified("a", 2, size("p", inches(48, 48, 48))),
  ]) fails :impossible_reading("z")
}

test "an impossible reading counts as a use of its id" {
  reported = [certified("a", 1, weight("p", 400)), uncertified("a", 1, sent_weight("p", "0"))]
  expect rebilled(reported).audit.reused_ids == ["a"]
  expect rebilled(reported + [withdrawal("a")]) fails :unclear_withdrawal("a")
  expect rebilled([reported[1], withdrawal("a")]).audit.unmatched_withdrawals.is_empty()
}

test "an unknown service that wasn't provided holds nothing up" {
  expect summary([certified("a", 1, service("residental", false))]) == (0, "")
}

test "a shipment that can't be priced is held" {
  expect rebill(Map(), sample_quote(), []) fails :unknown_tariff("t")
  expect rebill(
    sample_tariffs(),
    Quote { ..sample_quote(), total: 343.01 },
    [],
  ) fails :quote_mismatch(Mismatch { quoted: 343.01, by_tariff: 343 })
  expect rebilled([certified("a", 1, zone("moon"))]) fails :unknown_zone("moon")
  expect rebilled([certified("a", 1, service("crane", true))]) fails :unknown_service("crane")
}

test "an unknown zone that doesn't govern holds nothing up" {
  expect summary([certified("a", 1, zone("moon")), certified("b", 2, zone("near"))]) == (0, "")
}

test "a quote that can't be priced is held, even if a reading corrects it" {
  quote = Quote { ..sample_quote(), declared: Load { ..sample_quote().declared, zone: "moon" } }
  expect rebill(sample_tariffs(), quote, [certified("a", 1, zone("near"))]) fails :unknown_zone(
    "moon"
  )
}

test "every reading that isn't cited has a reason" {
  adjustment = rebilled([
    certified("a", 1, weight("p", 430)),
    uncertified("b", 2, weight("p", 900)),
    certified("c", 3, weight("p", 900)),
    withdrawal("c"),
    certified("d", 1, weight("q", 301)),
    certified("e", 1, weight("x", 500)),
    certified("f", 1, weight("p", 500), shipment: "T"),
  ])
  expect adjustment.net == 13.20
  expect adjustment.audit.uncited.map(entry => "{entry.reading.id} {entry.reason}")
    == ["b outranked", "c withdrawn", "d agrees_with_quote", "e unknown_pallet"]
}

test "reused ids and withdrawals of nothing are pointed out, but plain repeats aren't" {
  repeated = certified("a", 1, weight("p", 430))
  found = rebilled([
    repeated,
    repeated,
    certified("b", 1, weight("q", 300)),
    certified("b", 1, weight("q", 301)),
    withdrawal("b"),
    withdrawal("z"),
  ]).audit
  expect found.reused_ids == ["b"]
  expect found.unmatched_withdrawals == ["z"]
  expect found.uncited.map(entry => entry.reason) == [:withdrawn, :withdrawn]
}

fn closed_at_minute_1(reported: [Event]) -> Adjustment {
  rebill(sample_tariffs(), Quote { ..sample_quote(), closes: samples.at(1) }, reported)
}

test "a late reading that outranks nothing is listed, and changes nothing, whatever it found" {
  found = each(
    weight("p", 900),
    weight("p", 400),
    weight("q", 288),
    weight("x", 1),
    size("p", inches(48, 48, 60)),
    sent_weight("p", "0"),
    sent_height("p", "0"),
    zone("far"),
    zone("moon"),
    service("residential", false),
    service("crane", true),
  )
  (in_time, late) = each(
    (certified("a", 1, weight("p", 430)), certified("z", 2, found)),
    (uncertified("a", 1, weight("p", 430)), uncertified("z", 2, found)),
  )
  adjustment = closed_at_minute_1([in_time, late])
  expect adjustment.billed == rebilled([in_time]).billed
  expect adjustment.audit.uncited.map(entry => "{entry.reading.id} {entry.reason}") == ["z late"]
}

test "a late reading doesn't lift the hold for an impossible certified one that was in time" {
  reported = [certified("z", 1, sent_weight("p", "0")), certified("a", 2, weight("p", 400))]
  expect closed_at_minute_1(reported) fails :impossible_reading("z")
}

test "an uncertified reading that a late certified one outranks changes and holds nothing" {
  (found, late) = each(
    (weight("p", 400), weight("p", 900)),
    (sent_weight("p", "0"), sent_weight("p", "1e30")),
    (size("p", inches(48, 48, 60)), sent_height("p", "0")),
    (zone("moon"), zone("far")),
    (service("crane", true), service("crane", true)),
  )
  adjustment = closed_at_minute_1([uncertified("a", 1, found), certified("z", 2, late)])
  expect adjustment.billed == adjustment.quoted
  expect adjustment.audit.uncited.map(entry => entry.reason) == [:outranked, :late]
}

test "a late reading counts as a use of its id" {
  reported = [certified("a", 1, weight("p", 430)), uncertified("a", 2, weight("p", 900))]
  expect closed_at_minute_1(reported).audit.reused_ids == ["a"]
  expect closed_at_minute_1(reported + [withdrawal("a")]) fails :unclear_withdrawal("a")

  found = closed_at_minute_1([reported[1], withdrawal("a"), withdrawal_for("forklift", "a")]).audit
  expect found.unmatched_withdrawals.is_empty() and found.unmatched_device_withdrawals.is_empty()
}
