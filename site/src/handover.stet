// Finds the loss rates at which a sheet gives up first place. A lead can change hands more than
// once as losses rise, so these try each rate in turn, and can't use a binary search.
import ./cost { Loss, total_loss }
import ./ranking { Comparison }

pub fn is_first(comparison: Comparison, at: Size, loss: Loss) -> Bool {
  comparison.places(loss).get(at) is some(some(1))
}

// Returns the lowest rate above `loss` at which the sheet at position `at` isn't first.
pub fn as_losses_rise(comparison: Comparison, at: Size, loss: Loss) -> Loss? {
  claim if result is some(found) { found > loss and not is_first(comparison, at, found) }
  claim every rate in loss + 1..(result else (total_loss + 1)) { is_first(comparison, at, rate) }

  for higher in loss + 1..=total_loss {
    if not is_first(comparison, at, higher) { return higher }
  }

  none
}

// Returns the highest rate below `loss` at which the sheet at position `at` isn't first.
pub fn as_losses_fall(comparison: Comparison, at: Size, loss: Loss) -> Loss? {
  claim if result is some(found) { found < loss and not is_first(comparison, at, found) }
  claim every rate in (result else -1) + 1..loss { is_first(comparison, at, rate) }

  for lower in reverse 0..loss {
    if not is_first(comparison, at, lower) { return lower }
  }

  none
}
