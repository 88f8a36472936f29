// Finds the loss rates at which a sheet gives up first place. A lead can change hands more than
// once as losses rise, so these try each rate in turn, and can't use a binary search.
import ./life { Loss, total_loss }
import ./ranking { Comparison }

// Every sheet's place at every loss rate. It's worked out once, so that moving the slider is cheap.
pub type Forecast { pub readonly comparison: Comparison, places: List<List<Int?>> }
  claim @places.size == total_loss + 1
  claim every loss in 0..=total_loss { @places[loss] == @comparison.places(loss) }

pub fn Forecast.new(comparison: Comparison) -> Forecast {
  claim result.comparison == comparison
  claim never panics

  Forecast { comparison, places: List.filled_by(total_loss + 1, loss => comparison.places(loss)) }
}

spec fn Forecast.is_first(self, at: Size, loss: Loss) -> Bool { @comparison.places(loss)[at] == 1 }

// Returns the lowest rate above `loss` at which the sheet at position `at` isn't first.
pub fn Forecast.as_losses_rise(self, at: Size, loss: Loss) -> Loss? {
  require at < @comparison.sheets.size
  claim if result is some(found) { found > loss and not @is_first(at, found) }
  claim every rate in loss + 1..(result else (total_loss + 1)) { @is_first(at, rate) }
  claim never panics

  for higher in loss + 1..=total_loss {
    if @places[higher][at] != 1 { return higher }
  }

  none
}

// Returns the highest rate below `loss` at which the sheet at position `at` isn't first.
pub fn Forecast.as_losses_fall(self, at: Size, loss: Loss) -> Loss? {
  require at < @comparison.sheets.size
  claim if result is some(found) { found < loss and not @is_first(at, found) }
  claim every rate in (result else -1) + 1..loss { @is_first(at, rate) }
  claim never panics

  for lower in reverse 0..loss {
    if @places[lower][at] != 1 { return lower }
  }

  none
}
