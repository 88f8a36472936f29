// The logarithm of a cost, in whole numbers, so that differences between logarithms are exact.
import ./cost { Cost }

// This is fine enough to tell apart two of the dearest costs, a millionth apart.
pub const one_doubling = 5_000_000_000

// Each cost is doubled until it's from `base` to twice that. There the curve is drawn as straight
// lines between a table's points, which is right to within three millionths of a doubling.
const base_doublings = 30
const base = 1 << base_doublings
const segments = 256
const segment_width = base / segments

const curve: List<Int> = List.filled_by(segments + 1, i => {
  height = (1.0 + F64(i) / F64(segments)).log2() * F64(one_doubling)
  height.round().to_int() else panic("these logarithms are finite")
})

const is_curve_steep: Bool = curve_is_steep(curve)

// Whether a table climbs through one doubling, by at least one for each millionth of cost.
fn curve_is_steep(heights: [Int]) -> Bool {
  claim if result {
    heights.size == segments + 1
      and heights[0] == 0
      and heights[segments] == one_doubling
      and every later in 0..=segments {
        every earlier in 0..later { heights[earlier] + segment_width <= heights[later] }
      }
  }

  if heights.size != segments + 1 { return false }
  for later in 0..=segments {
    for earlier in 0..later {
      if heights[earlier] + segment_width > heights[later] { return false }
    }
  }

  heights[0] == 0 and heights[segments] == one_doubling
}

fn height_at(offset: Int) -> Int {
  require 0 <= offset < base
  claim 0 <= result < one_doubling
  claim never panics

  segment = offset / segment_width
  rise = curve[segment + 1] - curve[segment]
  curve[segment] + rise * (offset % segment_width) / segment_width
}

spec fn logarithm(amount: Int) -> Int {
  require 1 <= amount < 2 * base
  claim result < (base_doublings + 1) * one_doubling
  decreases 2 * base - amount

  if amount < base { return logarithm(2 * amount) - one_doubling }
  base_doublings * one_doubling + height_at(amount - base)
}

// Returns log₂ of a cost, in units of which `one_doubling` make 1.
pub fn doublings(cost: Cost) -> Int {
  claim result == logarithm(cost)
  claim 0 <= result < 31 * one_doubling
  claim never panics

  var amount: Int = cost, whole = base_doublings
  while amount < base {
    invariant 0 <= whole <= base_doublings and base >> whole <= amount < 2 * base and amount >= 1
    invariant logarithm(cost) == logarithm(amount) - (base_doublings - whole) * one_doubling

    amount *= 2
    whole -= 1
  }

  whole * one_doubling + height_at(amount - base)
}

proof fn the_curve_rises(low: Int, high: Int) {
  require 0 <= low < high < base
  claim height_at(low) < height_at(high)

  prove is_curve_steep

  spec segment = low / segment_width
  spec rise = curve[segment + 1] - curve[segment]
  prove rise >= segment_width
  if high / segment_width == segment {
    prove rise * (low % segment_width) + segment_width <= rise * (high % segment_width)
  } else {
    prove height_at(low) < curve[segment + 1] <= curve[high / segment_width] <= height_at(high)
  }
}

proof fn the_logarithm_rises(low: Int, high: Int) {
  require 1 <= low < high < 2 * base
  claim logarithm(low) < logarithm(high)
  decreases 2 * base - high

  if high < base { the_logarithm_rises(2 * low, 2 * high) }
  if low >= base { the_curve_rises(low - base, high - base) }
}

pub proof fn a_dearer_cost_has_more_doublings(low: Cost, high: Cost) {
  require low < high
  claim doublings(low) < doublings(high)

  the_logarithm_rises(low, high)
}
