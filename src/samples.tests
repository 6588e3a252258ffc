// Bales and limits for the tests of several modules.
import ./wool { Bale, LabTest, Limits, Reading, Tolerance, Weight }

pub fn bale(
  micron: Reading?,
  weight: Weight = 100,
  brand: Str = "A",
  declared: Str = "",
  id: Str = "1",
) -> Bale {
  declarations = declared.split(';').filter(part => not part.is_empty()).map(part => "{part}")
  Bale { id, brand, weight, results: [micron], declarations }
}

pub fn micron_limits(min_bales: Int, max_bales: Int, tolerance: Tolerance = 1) -> Limits {
  Limits { min_bales, max_bales, tests: [LabTest { name: "micron", tolerance }] }
}
