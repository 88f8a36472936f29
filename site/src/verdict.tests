import ./fixtures { cheap, compare, sturdy }
import ./ranking { Priorities }
import ./sheet { Sheet }
import ./standings { standings_at }

fn said(comparison: Comparison, at: Size = 0) -> Text {
  outlook(Forecast(comparison), 0, at, "It")
    .map(phrase => match phrase {
      :words(text) => text
      :rate(rate) => display.percent(rate)
    })
    .join("")
}

test "a lead that can't be lost is explained" {
  safe = "It keeps first place at every loss rate"
  expect said(compare([sturdy, Sheet { ..sturdy, price: 2001 }])) == "{safe}."
  expect said(compare([sturdy, Sheet { ..cheap, feel: none }]))
    == "{safe}, since it has no complete rival."
  expect said(compare([sturdy, cheap], Priorities { cost: 0, feel: 1, ironing: 0 }))
    == "{safe}, since cost per use is weighted at zero."
}

test "two sheets that take the lead together are both named" {
  expect said(compare([cheap, sturdy, Sheet { ..cheap, name: "Twin" }]), at: 1)
    == "It would give up first place to Cheap and Twin if losses rose to 1.7% a trip."
}

test "an incomplete sheet is never said to take over" {
  bargain = Sheet { ..cheap, name: "Bargain", price: 1, ironing: none }
  expect said(compare([bargain, cheap, sturdy]), at: 2)
    == "It would give up first place to Cheap if losses rose to 1.7% a trip."
}

test "a premium that rounds to nothing isn't given as $0.00" {
  rival = standings_at(compare([sturdy]), 0)[0]
  winner = Standing { ..rival, title: "Winner", cost: rival.cost + 1 }
  expect premium(winner, [winner, rival], :dollars)
    == "It costs a trifle more for each 1,000 uses than Sturdy, the cheapest."
}

test "a premium is over the cheapest sheet wherever that's placed, and an equal cost isn't one" {
  sample = standings_at(compare([sturdy]), 0)[0]
  winner = Standing { ..sample, title: "Winner", cost: 500_000 }
  second = Standing { ..sample, title: "Second", cost: 300_000, place: 2 }
  third = Standing { ..sample, title: "Third", cost: 400_000, place: 3 }
  expect premium(winner, [winner, second, third], :dollars)
    == "It costs $200.00 more for each 1,000 uses than Second, the cheapest."
  expect premium(winner, [winner, Standing { ..second, cost: winner.cost }], :dollars)
    == "No sheet here is cheaper to use."
}
