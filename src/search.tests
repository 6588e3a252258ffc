import random
import ./lots { Lot }
import ./samples { bale }
import ./wool { Amount, LabTest }

// The most bales that any grouping could place, found by trying every subset.
pub fn most_placeable(bales: [Bale], limits: Limits) -> Int {
  subsets = 1 << bales.size
  var can_fill = List.filled(subsets, false), most = 0
  can_fill[0] = true
  for subset in 1..subsets {
    var members = List<Bale>()
    for at, member in bales {
      if (subset & (1 << at)) != 0 { members.push(member) }
    }

    if Lot.of(members, limits) is not none {
      for others in 0..subsets {
        if can_fill[others] and (others & subset) == 0 { can_fill[others | subset] = true }
      }
    }

    if can_fill[subset] { most = max(most, members.size) }
  }

  most
}

// A pool of fully tested bales. Their results are so spread that few of their groups are lots.
pub fn drawn_clip(
  edit rng: random.Rng,
  count: Size,
  brand: Str = "A",
  declared: Str = "",
) -> List<Bale> {
  List.filled_by(count, at => Bale {
    ..bale(0, Amount.units(10_000 * (12 + rng.below(9))), brand, declared, id: "{declared}{at}"),
    results: List.filled_by(3, _ => some(Amount.units(18_000 + 100 * rng.below(14)))),
  })
}

pub fn drawn_limits(edit rng: random.Rng) -> Limits {
  min_bales = 1 + rng.below(5)
  Limits {
    min_bales,
    max_bales: min_bales + rng.below(7),
    tests: List.filled_by(1 + rng.below(3), test => LabTest {
      name: "test {test}",
      tolerance: 0.5,
    }),
  }
}

// The bales that have at least the minimum within twice the tolerance, on every test.
fn without_strays(clip: [Bale], limits: Limits) -> List<Bale> {
  clip.filter(member => {
    var near = copy clip
    for test, lab_test in limits.tests {
      near.retain(other => {
        (other.reading(test).units - member.reading(test).units).abs()
          <= 2 * lab_test.tolerance.units
      })
    }

    near.size >= limits.min_bales
  })
}

test "strays don't count toward the ten, and lots are regrouped only to place more" (seed: u32) {
  var rng = random.new(seed)
  limits = drawn_limits(edit rng)
  var clip = drawn_clip(edit rng, 11 + rng.below(6))

  // These may end up alone, near each other, or just within reach of the rest.
  for edit moved in clip[8..] {
    moved.results[rng.below(limits.tests.size)] = Amount.units(14_000 + 500 * rng.below(20))
  }

  rng.shuffle(edit clip)
  others = without_strays(clip, limits)
  found = grown_or_best_lots(clip, limits)
  grown = grown_lots(clip, limits)
  if others.size <= 10 { expect count_placed(found) == most_placeable(others, limits) }
  if others.size > 10 or count_placed(found) == count_placed(grown) { expect found == grown }
}

test "the grown lots are kept if no others place more, or if over ten bales aren't strays" {
  var rng = random.new(1), improved = 0
  for _ in 0..100 {
    limits = drawn_limits(edit rng)
    large = drawn_clip(edit rng, 11)
    if without_strays(large, limits).size > 10 {
      expect grown_or_best_lots(large, limits) == grown_lots(large, limits)
    }

    small = large[..10]
    found = grown_or_best_lots(small, limits)
    if found != grown_lots(small, limits) {
      expect count_placed(found) > count_placed(grown_lots(small, limits))
      improved += 1
    }
  }

  expect improved > 0
}

test "ten bales are regrouped as a whole, even if one is a stray" {
  var rng = random.new(1)
  for _ in 0..100 {
    limits = drawn_limits(edit rng)
    var clip = drawn_clip(edit rng, 10)
    clip[9].results[0] = 30
    found = grown_or_best_lots(clip, limits)
    expect found == grown_lots(clip, limits) or found == best_lots(clip, limits)
  }
}
