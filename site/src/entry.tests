const price_scale = Figure.price.scale(:dollars)

test "a price is read however it's usually written" {
  expect price_scale.read(
    each("12.5", "12.50", " $12.50 ", "12,50", "$12,50", "$ 12.50", "$\u{a0}12.50", "012.5")
  ) == 1250
  expect Figure.price.scale(:euros).read("€12,50") == 1250
  expect price_scale.read("12.") == 1200
  expect price_scale.read(".05") == 5
}

test "what isn't a price is refused, and never guessed at" {
  expect price_scale.read(each("", ".", "0", "-4", "1e2", "1.2.3", "1 2", "twelve", "1.é")) is none
  expect price_scale.read(each("1000", "1,000", "12.505", "99999999999999999999999")) is none
}

test "only another currency's sign on money gets the advice that figures aren't converted" {
  money = each(Figure.price.scale(:pounds), rate_scale(:pounds))
  foreign = each("$5", " € 5", "5 €", "¥5", "£$5")
  expect money.read(foreign) is none
  expect money.advice(foreign) == "Your figures aren’t converted, so enter this one in pounds."

  for text in ["5£", "££5", "£", "£-5", "five"] {
    expect money.read(text) is none and money.advice(text).starts_with("Enter a number")
  }

  expect Figure.weight.scale(:pounds).advice(foreign).starts_with("Enter a number")
}

test "washes and marks are whole numbers" {
  expect Figure.washes.scale(:dollars).read(each("1,000", "7.5")) is none
  expect Figure.feel.scale(:dollars).read("10") == 10
    and Figure.feel.scale(:dollars).read("11") is none
}

test "a figure that's written and typed back is unchanged" (sheet: Sheet) {
  var retyped = Sheet {
    thread: sheet.thread,
    name: sheet.name,
    lot: sheet.lot,
    case_size: sheet.case_size,
  }

  for figure in Figure.all {
    if figure.get(sheet) is some(units) {
      figure.enter(edit retyped, figure.scale(:dollars).write(units), :dollars)
    }
  }

  expect retyped == sheet
}

test "every value of every field reads back as it's written, and the next one up is refused" {
  for scale in Figure.all.map(figure => figure.scale(:dollars))
      + [rate_scale(:dollars), case_scale] {
    for units in 1..=scale.most { expect scale.read(scale.write(units)) == units }
    expect scale.read(scale.write(scale.most + 1).replace(",", "")) is none
  }
}

// Reads a figure a character at a time.
fn modeled_read(scale: Scale, text: Str) -> Int? {
  var value = 0, decimals = 0, is_past_point = false
  for at, byte in text.trim().bytes {
    match byte {
      '$' if at == 0 and scale == price_scale => continue
      ' ' if text.trim()[..at].trim() == "$" => continue
      '.' | ',' if not is_past_point => is_past_point = true
      else => {
        value = 10 * value + try byte.to_digit(10)
        if is_past_point { decimals += 1 }
      }
    }
  }

  if decimals > scale.places { return none }
  units = value * 10.pow(scale.places - decimals)
  if units == 0 or units > scale.most { none } else { units }
}

test "every text of up to five likely keys is read as a plain model reads it" {
  scale = each(Figure.price, Figure.weight, Figure.washes, Figure.feel).scale(:dollars)
  var texts: List<Text> = [""]
  for _ in 0..5 {
    texts =
      texts.flat_map(text => ["0", "1", "9", ".", ",", "$", "-", " "].map(key => "{text}{key}"))
    expect texts.first_where(text => scale.read(text) != modeled_read(scale, text)) is none
  }
}

test "a count is read with or without commas between its thousands" {
  scale = each(Count.sent, Count.missing).scale
  expect scale.read(each("62400", "62,400", " 62,400\u{a0}", "062400")) == 62_400
  expect scale.read("9,999,999") == max_count and scale.write(max_count) == "9,999,999"
}

test "what isn't a count is refused, and never guessed at" {
  scale = each(Count.sent, Count.missing).scale
  refused = [
    "", " ", ",", ".", "10,40", "10.400", "10400.", "10400,", ",400", "0,400", "1,0400", "1000,000",
    "1,,000", "10 400", "$10400", "-0", "+5", "1e3", "10,000,000", "99999999999999999999999",
  ]
  expect refused.first_where(text => scale.read(text) is not none) is none
}

test "none may be missing, but some have to be sent" {
  expect Count.missing.scale.read("0") == 0
  expect Count.sent.scale.read("0") is none
}

test "a count that's written and typed back is unchanged" (hotel: Hotel) {
  for count in Count.all {
    number = count.get(hotel) else continue
    expect count.scale.read(count.scale.write(number)) == number
    expect count.scale.read("{number}") == number
  }
}

test "a share is a whole number from 0 to 100, with or without a % after it" {
  ending = each("", "%", " %", "\u{a0}% ")
  for share in 0..=100 { expect share_scale.read("{share}{ending}") == share }
}

test "what isn't a share is refused, and no other figure takes a %" {
  refused = ["", " ", "%", "101", "101%", "12.5", "12,5%", "0.4", "-5", "$25", "%40", "40%%", "4%0"]
  expect refused.first_where(text => share_scale.read(text) is not none) is none
  others = Figure.all.map(it => it.scale(:dollars))
    + [rate_scale(:dollars), case_scale, weeks_scale, sent_scale]
  expect others.all(scale => scale.read("5%") is none)
}
