// The search that tries every grouping. Its time triples with each bale, so it's for small pools.
part of grouping

const small_pool = 10

// Some of a small pool's bales, with one bit for each position.
type Subset = u32

fn members_of(subset: Subset) -> List<Size> {
  var members = List<Size>()
  for at in 0..small_pool {
    if ((subset >> at) & 1) == 1 { members.push(at) }
  }

  members
}

// How many bales these would place as one lot: all of them, or none if they aren't a lot.
fn placed_as_lot(members: [Size], bales: [Bale], limits: Limits) -> Size {
  if not (limits.min_bales <= members.size <= limits.max_bales) { return 0 }
  var blend = Blend.new(bales[members[0]], limits)
  for member in members[1..] { blend.add(bales[member]) }

  if blend.is_within_tolerance() { members.size } else { 0 }
}

// The best grouping of a subset. It places `placed` bales, by setting `first` apart as a lot or as
// leftovers, and grouping the rest in their own best way.
data Split { placed: Int, first: Subset }

// Returns the best split of each subset, given how many bales each would place as one lot.
fn best_splits(as_lot: [Size]) -> List<Split> {
  var splits: List<Split> = [Split { placed: 0, first: 0 }]
  for index in 1..as_lot.size {
    subset = Subset(index)
    var best = Split { placed: 0, first: subset }, first = subset
    while first != 0 {
      placed = as_lot[first] + splits[subset ^ first].placed
      if placed > best.placed { best = Split { placed, first } }
      first = (first - 1) & subset  // This counts down through the parts of `subset`.
    }

    splits.push(best)
  }

  splits
}

// Returns lots that place as many of these bales as any could.
fn best_lots(bales: [Bale], limits: Limits) -> List<List<Size>> {
  as_lot = List.filled_by(
    1 << bales.size,
    subset => placed_as_lot(members_of(Subset(subset)), bales, limits),
  )
  splits = best_splits(as_lot)
  var found = List<List<Size>>(), rest = Subset(as_lot.size - 1)
  while rest != 0 {
    first = splits[rest].first
    if as_lot[first] > 0 { found.push(members_of(first)) }
    rest ^= first
  }

  found
}
