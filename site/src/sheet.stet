// A candidate as its owner has entered it, which may have gaps.
import ./cost { Cloth, Lot, Price, Weight }
import ./life { Washes }

pub const top_mark = 10
pub type Mark = Int where 1 <= it <= top_mark

pub const max_case_size = 999
pub type CaseSize = Int where 1 <= it <= max_case_size

// Laundries tell their linen apart by a colored thread in the hem, and so does this page. There
// are five, since that many swatches fit side by side.
pub type Thread = indigo | madder | moss | ochre | plum

pub data Sheet {
  key thread: Thread,
  name: Text = "",
  price: Price? = none,
  lot: Lot = :each,
  weight: Weight? = none,
  washes: Washes? = none,
  feel: Mark? = none,
  ironing: Mark? = none,
  case_size: CaseSize? = none,  // This isn't a gap. Without it, the sheet is sold singly.
}

// A full set of figures, which is the only thing that can be scored.
pub data Figures { cloth: Cloth, feel: Mark, ironing: Mark }

pub spec fn Sheet.has_gap(self) -> Bool {
  @price is none or @weight is none or @washes is none or @feel is none or @ironing is none
}

pub fn Sheet.figures(self) -> Figures? {
  claim (result is none) == @has_gap()
  claim if result is some(Figures { cloth, feel, ironing }) {
    (@price == cloth.price and @weight == cloth.weight and @washes == cloth.washes)
      and (@lot == cloth.lot and @feel == feel and @ironing == ironing)
  }

  cloth = Cloth { price: try @price, lot: @lot, weight: try @weight, washes: try @washes }
  Figures { cloth, feel: try @feel, ironing: try @ironing }
}
