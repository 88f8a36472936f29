test "a price is read however it's usually written" {
  expect Figure.price.scale.read(each("12.5", "12.50", " $12.50 ", "12,50", "€12,50", "012.5"))
    == 1250
  expect Figure.price.scale.read("12.") == 1200
  expect Figure.price.scale.read(".05") == 5
}

test "what isn't a price is refused, and never guessed at" {
  expect Figure.price.scale.read(each("", ".", "0", "-4", "1e2", "1.2.3", "1 2", "twelve", "1.é"))
    is none
  expect Figure.price.scale.read(each("1000", "1,000", "12.505", "99999999999999999999999")) is none
}

test "washes and marks are whole numbers" {
  expect Figure.washes.scale.read(each("1,000", "7.5")) is none
  expect Figure.feel.scale.read("10") == 10 and Figure.feel.scale.read("11") is none
}

test "a figure that's written and typed back is unchanged" (sheet: Sheet) {
  var retyped = Sheet { thread: sheet.thread, name: sheet.name }
  for figure in Figure.all {
    if figure.get(sheet) is some(units) { figure.enter(edit retyped, figure.scale.write(units)) }
  }

  expect retyped == sheet
}
