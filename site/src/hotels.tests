import ./names { plain_and_respaced }

fn list_of(all: [Hotel]) -> Hotels {
  var hotels = Hotels()
  for hotel in all { _ = hotels.insert(hotel) }
  hotels
}

test "the overall rate comes from all the counts, and isn't an average of the rates" {
  hotels = list_of([Hotel { sent: 900, missing: 0 }, Hotel { sent: 100, missing: 50 }])
  expect hotels.overall() == Tally { sent: 1000, missing: 50 } and hotels.overall()?.loss() == 50
}

test "an incomplete hotel counts for nothing" {
  incomplete = each(Hotel { sent: 70 }, Hotel { missing: 7 }, Hotel { sent: 7, missing: 8 })
  expect list_of([incomplete]).overall() is none and Hotels().overall() is none
  expect list_of([incomplete, Hotel { sent: 9, missing: 1 }]).overall()
    == Tally { sent: 9, missing: 1 }
}

test "a hotel comes back to its place, even if its id has been taken" {
  var hotels = list_of([Hotel { name: "A" }, Hotel { name: "B" }])
  (hotel, at) = hotels.remove(2) else panic("B has the second id")
  expect hotels.remove(2) is none
  expect hotels.insert(Hotel { name: "C" }) == 2 and hotels.insert(hotel, at: at) == 3
  expect hotels.all.map(it => it.name) == ["A", "B", "C"]
}

test "there's room for 40 hotels" {
  var hotels = list_of(List.filled(39, Hotel {}))
  expect hotels.insert(Hotel {}) is not none and hotels.insert(Hotel {}) is none
}

test "a hotel goes by its line if it has no name, or shares one" {
  hotels = list_of(["Inn", " ", " Inn ", "Lodge"].map(name => Hotel { name }))
  expect List.filled_by(4, at => hotels.title(at))
    == ["Inn (line 1)", "Hotel 2", "Inn (line 3)", "Lodge"]
}

fn titled(names: [Text]) -> List<Text> {
  hotels = list_of(names.map(name => Hotel { name }))
  List.filled_by(names.size, at => hotels.title(at))
}

test "the kind and number of spaces in the names change no hotel's title" (seed: Int) {
  (plain, respaced) = plain_and_respaced(seed)
  expect titled(respaced) == titled(plain)
}
