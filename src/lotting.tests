import sim
import tasks
import ./samples { bale, micron_limits }

test "each bale goes where the plan puts it" {
  bales = [bale(18), bale(25), bale(30), bale(19), bale(25.5)]
  plan = Plan { lot_count: 2, lot_of: [0, 1, none, 0, 1] }
  lotting = Lotting.of(bales, plan, micron_limits(2, 4))
  expect lotting.lots.map(lot => lot.bales) == [[bale(18), bale(19)], [bale(25), bale(25.5)]]
  expect lotting.leftovers == [bale(30)]
}

test "a plan with a bad lot is never carried out" {
  bales = [bale(18), each(bale(25), bale(18, brand: "B"), bale(18, declared: "twine"), bale(none))]
  plan = Plan { lot_count: 1, lot_of: [0, 0] }
  sim.allow_panics(1)
  expect tasks.isolated(() => Lotting.of(bales, plan, micron_limits(2, 4))) fails
}
