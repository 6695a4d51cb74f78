// How far a measurement may be from the declaration before it changes the bill.
import ./units { Dimensions, Inches, PalletWeight, Percent, Pounds }

// A weight may be off by `pounds` or by `percent` of what was declared, whichever is more. Each
// side may be off by `inches`.
pub data Tolerance { pounds: Pounds, percent: Percent, inches: Inches }
  where pounds >= 0 and inches >= 0, "can't be negative"

pub fn Tolerance.allows_weight(self, declared: PalletWeight, measured: PalletWeight) -> Bool {
  spec allowance = max(@pounds.units, declared.units * @percent.units / 10_000)
  claim result == (declared.units - allowance <= measured.units <= declared.units + allowance)

  difference = (measured - declared).abs()
  difference <= @pounds or difference.units * 10_000 <= declared.units * @percent.units
}

pub fn Tolerance.allows_dimensions(self, declared: Dimensions, measured: Dimensions) -> Bool {
  // The height is close, and so is the footprint, either as it lies or turned a quarter.
  claim result
    == (@is_close(declared.height, measured.height)
      and ((@is_close(declared.length, measured.length)
          and @is_close(declared.width, measured.width))
        or (@is_close(declared.length, measured.width)
          and @is_close(declared.width, measured.length))))

  (measured.long_side() - declared.long_side()).abs() <= @inches
    and (measured.short_side() - declared.short_side()).abs() <= @inches
    and (measured.height - declared.height).abs() <= @inches
}

spec fn Tolerance.is_close(self, declared: Inches, measured: Inches) -> Bool {
  declared.units - @inches.units <= measured.units <= declared.units + @inches.units
}
