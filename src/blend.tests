import ./samples { Sample, SampleLimits, bale, bales_from, micron_limits }
import ./wool { Reading }

fn blend_of(bales: [Bale], limits: Limits) -> Blend {
  var blend = Blend.new(bales[0], limits)
  for other in bales[1..] { blend.add(other) }
  blend
}

test "a group is given up on once its candidates can't pull the average back" {
  outlier: Reading = each(16, 20)
  blend = blend_of([bale(18), bale(18), bale(outlier)], micron_limits(1, 9))
  expect blend.could_recover([0, 1], [bale(18), bale(outlier)])
  expect not blend.could_recover([0, 1], [bale(18), bale(outlier, weight: 99.999)])
}

test "a group that became a lot was never beyond recovery" (
  samples: List<Sample>,
  sample_limits: SampleLimits,
) {
  limits = sample_limits.limits()
  bales = bales_from(samples.first_items(12)).filter(drawn => drawn.is_fully_tested(limits))
  for size in 1..=bales.size {
    if not blend_of(bales[..size], limits).is_within_tolerance() { continue }
    for start in 1..=size {
      candidates: List<Size> = List.filled_by(bales.size - start, at => start + at)
      expect blend_of(bales[..start], limits).could_recover(candidates, bales)
    }
  }
}

test "the totals tell if a bale is needed, unless it alone has the lowest or highest result" (
  samples: List<Sample>,
  sample_limits: SampleLimits,
) {
  limits = sample_limits.limits()
  bales = bales_from(samples.first_items(12)).filter(drawn => drawn.is_fully_tested(limits))
  if bales.size < 2 { return }
  for member in bales {
    rest = blend_of(bales.filter(other => other.id != member.id), limits)
    is_needed = not rest.is_within_tolerance()
    is_in_range = [0, 1].all(test => {
      rest.spreads[test].lowest <= member.reading(test).units <= rest.spreads[test].highest
    })

    answer = blend_of(bales, limits).surely_needs(member)
    if answer or is_in_range { expect answer == is_needed }
  }
}
