// A hotel's counts as the owner has entered them, and the loss rate that they give.
import ./life { Loss, total_loss }
import ./ranking { Comparison }
import ./rounding { rounded }
import ./standings { Standing, winners_at, winning_positions, winning_titles }

pub const max_hotels = 40
pub const max_count = 9_999_999

pub type Sent = Int where 1 <= it <= max_count

// This may be more than were sent, since the owner may be about to correct the other count.
pub type Missing = Int where 0 <= it <= max_count

pub data Hotel { key id: Int = 0, name: Text = "", sent: Sent? = none, missing: Missing? = none }

// Counts that make sense, for one hotel or for several together.
pub data Tally { sent: Int, missing: Int }
  where 1 <= sent <= max_hotels * max_count and 0 <= missing <= sent

pub spec fn Hotel.is_complete(self) -> Bool {
  @sent is some(sent) and @missing is some(missing) and missing <= sent
}

pub fn Hotel.tally(self) -> Tally? {
  claim (result is not none) == @is_complete()
  claim if result is some(tally) { @sent == tally.sent and @missing == tally.missing }
  claim never panics

  (sent, missing) = (try @sent, try @missing)
  if missing > sent { none } else { Tally { sent, missing } }
}

pub fn Tally.loss(self) -> Loss {
  // It's the nearest 0.1%, and a half rounds up.
  claim -@sent < 2 * (result * @sent - 1000 * @missing) <= @sent
  claim never panics

  rounded(total_loss * @missing, @sent)
}

// Returns the sheets to name beside a hotel.
pub fn Hotel.winners(self, comparison: Comparison) -> List<Standing> {
  claim if @tally() is some(tally) {
    result.map(winner => Int(winner.at)) == winning_positions(comparison, tally.loss())
      and result.map(winner => winner.title) == winning_titles(comparison, tally.loss())
  } else {
    result.is_empty()
  }

  claim never panics

  tally = @tally() else return []
  winners_at(comparison, tally.loss())
}
