import ./fixtures { cheap, compare, sturdy }
import ./ranking { Priorities }
import ./sheet { Sheet }

// At 1.7%, the sturdy sheet's price comes to $0.35139 a use and the cheap one's to $0.35135.
test "the lead passes where the costs cross" {
  comparison = compare([sturdy, cheap])
  expect as_losses_rise(comparison, 0, 0) == 17
  expect as_losses_rise(comparison, 0, 16) == 17
  expect as_losses_fall(comparison, 0, 16) is none
  expect as_losses_fall(comparison, 1, 17) == 16
  expect as_losses_rise(comparison, 1, 17) is none
}

test "losses can't move the lead while cost is weighted at zero" {
  comparison = compare([sturdy, cheap], Priorities { cost: 0, feel: 1, ironing: 0 })
  expect as_losses_rise(comparison, 0, 0) is none
}

test "a sheet that only ties with no losses gives way at the first step" {
  comparison = compare([sturdy, Sheet { ..cheap, price: 200 }])
  expect comparison.places(0) == [1, 1]
  expect as_losses_rise(comparison, 0, 0) == 1
  expect as_losses_rise(comparison, 1, 0) is none
}
