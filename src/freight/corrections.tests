import ./invoice { Pallet }
import ./samples { cube, inches, sample_load, sample_tariff, service, size, weight, zone }

fn compared(finding: Finding) -> Comparison {
  compare(sample_tariff().tolerance, sample_load(), finding)
}

test compared {
  weight("p", 410)              => :agrees
  weight("p", 411)              => :differs
  weight("x", 400)              => :unknown_pallet
  size("q", inches(49, 47, 36)) => :agrees
  size("q", inches(48, 48, 38)) => :differs
  size("x", cube())             => :unknown_pallet
  zone("near")                  => :agrees
  zone("far")                   => :differs
  service("residential", true)  => :agrees
  service("residential", false) => :differs
  service("liftgate", true)     => :differs
  service("liftgate", false)    => :agrees
}

test "each finding replaces just its own detail" {
  findings = [
    weight("p", 500),
    size("q", inches(1, 2, 3)),
    zone("far"),
    service("residential", false),
    service("liftgate", true),
  ]
  expect corrected(sample_load(), findings) == Load {
    zone: "far",
    pallets: Map.of_pairs([
      ("p", Pallet { pounds: 500, inches: cube() }),
      ("q", Pallet { pounds: 300, inches: inches(1, 2, 3) }),
    ]),
    services: Set.of(["liftgate"]),
  }
}
