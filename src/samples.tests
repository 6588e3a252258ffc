// Bales and limits for the tests of several modules.
import random
import ./grouping { group_bales }
import ./wool { Amount, Bale, LabTest, Limits, LotNumber, Reading, Tolerance, Weight }

pub fn bale(
  micron: Reading?,
  weight: Weight = 100,
  brand: Str = "A",
  declared: Str = "",
  id: Str = "1",
  lot: LotNumber? = none,
) -> Bale {
  declarations = declared.split(';').filter(part => not part.is_empty()).map(part => "{part}")
  Bale { id, brand, weight, results: [micron], declarations, published_lot: lot }
}

pub fn micron_limits(min_bales: Int, max_bales: Int, tolerance: Tolerance = 1) -> Limits {
  Limits { min_bales, max_bales, tests: [LabTest { name: "micron", tolerance }] }
}

pub fn micron_and_strength_limits(
  min_bales: Int,
  max_bales: Int,
  micron: Tolerance = 1,
  strength: Tolerance = 4,
) -> Limits {
  var limits = micron_limits(min_bales, max_bales, micron)
  limits.tests.push(LabTest { name: "strength", tolerance: strength })
  limits
}

// A generated bale. It has few possible values, so that bales often tie or sit at a tolerance.
pub data Sample {
  is_other_brand: Rare,
  is_declared: Rare,
  is_untested: Rare,
  weight: Step,
  micron: Step,
  strength: Step,
}

pub type Rare = Int where 0 <= it <= 7  // True if it's 5.
pub type Step = Int where 0 <= it <= 6
pub data SampleLimits { extra_min: Slack, extra_max: Slack, micron: Slack, strength: Slack }
pub type Slack = Int where 0 <= it <= 3

pub fn bales_from(samples: [Sample]) -> List<Bale> {
  List.filled_by(samples.size, at => {
    sample = samples[at]
    micron: Reading = Amount.units(18_000 + 500 * sample.micron)
    strength: Reading = Amount.units(1000 * sample.strength - 2000)
    declared: List<Text> = ["fault {sample.weight}", "stain {sample.micron}"]
    Bale {
      id: "{at}",
      brand: if sample.is_other_brand == 5 { "B" } else { "A" },
      weight: Amount.units(50_000 * (sample.weight + 1)),
      results: [micron, if sample.is_untested == 5 { none } else { strength }],
      declarations: if sample.is_declared == 5 { declared.first_items(1 + at % 2) } else { [] },
    }
  })
}

pub fn SampleLimits.limits(self) -> Limits {
  micron_and_strength_limits(
    1 + @extra_min,
    1 + @extra_min + @extra_max,
    micron: Amount.units(500 * @micron),
    strength: Amount.units(1000 * @strength),
  )
}

fn drawn_sample(edit rng: random.Rng) -> Sample {
  Sample {
    is_other_brand: rng.below(8),
    is_declared: rng.below(8),
    is_untested: rng.below(8),
    weight: rng.below(7),
    micron: rng.below(4),
    strength: rng.below(4),
  }
}

// A sale that was published with its lot numbers in any order, all below 100. Since then some of
// its bales have been changed, some have been moved by hand, and some have arrived late.
pub fn drawn_rerun(edit rng: random.Rng, limits: Limits) -> List<Bale> {
  var samples = List.filled_by(rng.below(30), _ => drawn_sample(edit rng))
  earlier = bales_from(samples)
  lots = group_bales(earlier, limits).lots
  for edit sample in samples {
    if rng.below(8) == 0 {
      sample = Sample { ..drawn_sample(edit rng), is_other_brand: sample.is_other_brand }
    }
  }

  for _ in 0..rng.below(5) { samples.push(drawn_sample(edit rng)) }
  var bales = bales_from(samples), numbers = List.filled_by(99, at => at + 1)
  rng.shuffle(edit numbers)
  for index, lot in lots {
    for at, member in earlier {
      if lot.bales.has(member) or (member.brand == lot.brand and rng.below(100) == 0) {
        bales[at].published_lot = numbers[index]
      }
    }
  }

  bales
}
