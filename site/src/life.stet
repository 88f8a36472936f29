// A sheet's working life: how many trips it makes before it wears out or vanishes.

// Costs and expected uses are counted in millionths.
pub const million = 1_000_000

// A loss rate is the number of sheets in a thousand that vanish on each trip.
pub const total_loss = 1000
pub type Loss = Int where 0 <= it <= total_loss

// This limit is far past any real sheet, and keeps every sum within an Int.
pub const max_washes = 999
pub type Washes = Int where 1 <= it <= max_washes

pub type Uses = Int where million <= it <= max_washes * million

// A sheet always makes its next trip. If it comes back, it has the life of a sheet with one wash
// fewer in it.
pub spec fn uses_left(washes: Int, loss: Loss) -> Int {
  if washes <= 1 { return million }
  million + uses_left(washes - 1, loss) * (total_loss - loss) / total_loss
}

// Returns how many trips a sheet makes on average before it wears out or vanishes.
pub fn expected_uses(washes: Washes, loss: Loss) -> Uses {
  claim result == uses_left(washes, loss)
  claim result <= washes * million
  claim if loss == 0 { result == washes * million }
  claim result * loss <= total_loss * million  // A sheet can only vanish once.

  var uses = million
  for counted in 1..washes {
    invariant uses == uses_left(counted, loss) and million <= uses <= counted * million

    more = million + uses * (total_loss - loss) / total_loss
    if more == uses {
      // The sheet is sure to be lost by now, so the washes that it has left add nothing.
      proof life_levels_off(counted, washes, loss)
      return uses
    }

    uses = more
  }

  uses
}

proof fn life_levels_off(from: Int, washes: Int, loss: Loss) {
  require 1 <= from <= washes and uses_left(from + 1, loss) == uses_left(from, loss)
  claim uses_left(washes, loss) == uses_left(from, loss)

  if washes > from { life_levels_off(from, washes - 1, loss) }
}

pub proof fn losses_shorten_life(washes: Int, low: Loss, high: Loss) {
  require low <= high
  claim million <= uses_left(washes, high) <= uses_left(washes, low)

  if washes > 1 { losses_shorten_life(washes - 1, low, high) }
}

pub proof fn more_washes_never_shorten_life(fewer: Int, more: Int, loss: Loss) {
  require fewer <= more
  claim million <= uses_left(fewer, loss) <= uses_left(more, loss)

  if more > 1 { more_washes_never_shorten_life(fewer - 1, more - 1, loss) }
}
