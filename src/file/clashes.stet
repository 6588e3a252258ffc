// Refuses a bale that clashes with an earlier row of the file.
import ../wool { Bale, LotNumber, published_lots_have_one_brand }
import ./problems { Mention, Problem }
import ./spelling { bale_key, farm_key }

// Whether no bale is here twice, and each farm's brand is written one way.
pub spec fn has_no_clash(bales: [Bale]) -> Bool {
  bales.all_distinct(bale => bale_key(bale)) and every a in bales {
    every b in bales {
      if farm_key(a) == farm_key(b) { a.brand == b.brand }
    }
  }
}

// The bales so far, and where each of their names was first used.
pub type Register {
  pub readonly bales: List<Bale> = [],
  brands: Map<Text, Mention> = Map(),           // By `farm_key`.
  ids: Map<(Text, Text), Mention> = Map(),      // By `bale_key`.
  lot_brands: Map<LotNumber, Mention> = Map(),  // The brand that each published lot belongs to.
}

// Whether the bales don't clash, and the maps have every name that they use.
pub spec fn Register.is_sound(self) -> Bool {
  has_no_clash(@bales)
    and published_lots_have_one_brand(@bales)
    and (every bale in @bales {
      @ids.has(bale_key(bale))
        and @brands.get(farm_key(bale)) is some(first)
        and first.spelling == bale.brand
    })
    and every bale in @bales {
      if bale.published_lot is some(lot) {
        @lot_brands.get(lot) is some(first) and first.spelling == bale.brand
      }
    }
}

pub fn Register.new() -> Register {
  claim result.is_sound()

  Register {}
}

// Of a row's clashes, the first of these three is reported.
pub fn Register.add(edit self, take bale: Bale, line: Int) {
  claim if succeeds { @bales == old @bales + [old bale] }
  claim if succeeds and (old self).is_sound() { @is_sound() }

  key = bale_key(bale)
  brand = @brands.get_or_insert(key.0, Mention { line, spelling: bale.brand })
  if brand.spelling != bale.brand { fail Problem.respelled_brand(bale.brand, brand) }

  if @ids.get(key) is some(first) { fail Problem.repeated_bale(bale.brand, bale.id, first) }
  @ids[key] = Mention { line, spelling: bale.id }

  if bale.published_lot is some(lot) {
    owner = @lot_brands.get_or_insert(lot, Mention { line, spelling: bale.brand })
    if owner.spelling != bale.brand { fail Problem.lot_of_other_brand(lot, owner) }
  }

  @bales.push(bale)
}

pub fn Register.into_bales(take self) -> List<Bale> {
  claim result == old @bales

  @bales
}
