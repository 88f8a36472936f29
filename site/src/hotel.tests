fn loss_of(sent: Sent?, missing: Missing?) -> Loss? { Hotel { sent, missing }.tally()?.loss() }

test "a rate is to the nearest 0.1%, and a half rounds up" {
  expect loss_of(62_400, 125) == 2 and loss_of(10_400, 239) == 23
  expect loss_of(104_000, 1_924) == 19 and loss_of(104_000, 1_923) == 18
  expect loss_of(2_000, 1) == 1 and loss_of(2_001, 1) == 0
}

test "a hotel may lose none of its sheets, or all of them" {
  sent = each(1, max_count)
  expect loss_of(sent, 0) == 0 and loss_of(sent, sent) == total_loss
}

test "a hotel with a gap, or with more missing than sent, has no rate" {
  expect loss_of(none, 0) is none and loss_of(5, none) is none and loss_of(5, 6) is none
}
