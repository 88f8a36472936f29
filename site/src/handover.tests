import ./fixtures { cheap, compare, sturdy }
import ./ranking { Priorities }
import ./sheet { Sheet }

// At 1.7%, the sturdy sheet's price comes to $0.35139 a use and the cheap one's to $0.35135.
test "the lead passes where the costs cross" {
  forecast = Forecast(compare([sturdy, cheap]))
  expect forecast.as_losses_rise(0, 0) == 17
  expect forecast.as_losses_rise(0, 16) == 17
  expect forecast.as_losses_fall(0, 16) is none
  expect forecast.as_losses_fall(1, 17) == 16
  expect forecast.as_losses_rise(1, 17) is none
}

test "losses can't move the lead while cost is weighted at zero" {
  forecast = Forecast(compare([sturdy, cheap], Priorities { cost: 0, feel: 1, ironing: 0 }))
  expect forecast.as_losses_rise(0, 0) is none
}

test "a sheet that only ties with no losses gives way at the first step" {
  forecast = Forecast(compare([sturdy, Sheet { ..cheap, price: 200 }]))
  expect forecast.comparison.places(0) == [1, 1]
  expect forecast.as_losses_rise(0, 0) == 1
  expect forecast.as_losses_rise(1, 0) is none
}
