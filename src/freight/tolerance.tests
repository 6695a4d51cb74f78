import ./samples { inches }

const usual = Tolerance { pounds: 10, percent: 2, inches: 1 }

fn allows_weight(declared: PalletWeight, measured: PalletWeight) -> Bool {
  usual.allows_weight(declared, measured)
}

test allows_weight {
  100, 110      => true
  100, 110.01   => false
  100, 90       => true
  100, 89.99    => false
  1000, 1020    => true
  1000, 1020.01 => false
  1000, 980     => true
  1000, 979.99  => false
}

test "a pallet may be turned, but not tipped over" {
  declared = inches(48, 40, 60)
  expect usual.allows_dimensions(declared, inches(49, 39, 61))
  expect usual.allows_dimensions(declared, inches(41, 47, 59))
  expect not usual.allows_dimensions(declared, inches(60, 40, 48))
  expect not usual.allows_dimensions(declared, inches(49.01, 40, 60))
  expect not usual.allows_dimensions(declared, inches(48, 38.99, 60))
  expect not usual.allows_dimensions(declared, inches(48, 40, 61.01))
}
