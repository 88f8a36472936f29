// The list of hotels, and the changes that the owner can make to it.
import json { Json }
import ./entry { Count }
import ./hotel { Hotel, Tally, max_hotels }
import ./names { single_spaced }

// The page knows a hotel by its id, so no two may have the same one.
pub type Hotels { pub readonly all: List<Hotel> }
  claim @all.size <= max_hotels
  // allow(slow-guard): There are 40 at most.
  claim every later, hotel in @all {
    every earlier in 0..later { @all[earlier].id != hotel.id }
  }

pub Hotels is Json

pub fn Hotels.new() -> Hotels { Hotels { all: [] } }

pub fn Hotels.is_full(self) -> Bool { @all.size == max_hotels }

fn Hotels.find(self, id: Int) -> Size? { @all.find_where(hotel => hotel.id == id) }

// Adds a hotel at a position, or else at the end. Returns its new id, or none if the list is full.
pub fn Hotels.insert(edit self, hotel: Hotel, at: Size? = none) -> Int? {
  spec before = old @all
  spec position = min(at else before.size, before.size)
  claim (result is none) == (before.size == 40)
  claim if result is some(id) {
    @all[position] == Hotel { ..hotel, id } and @all.without(position) == before
  } else {
    @all == before
  }

  if @is_full() { return none }
  id = (@all.map(other => other.id).max() else 0) + 1
  @all.insert(min(at else @all.size, @all.size), Hotel { ..hotel, id })
  id
}

// Returns the hotel, and the position that it had.
pub fn Hotels.remove(edit self, id: Int) -> (Hotel, Size)? {
  claim every hotel in @all { hotel.id != id }
  claim if result is some((hotel, at)) {
    hotel.id == id and hotel == (old @all)[at] and @all == (old @all).without(at)
  } else {
    self == old self
  }

  at = try @find(id)
  (@all.remove(at), at)
}

pub fn Hotels.rename(edit self, id: Int, name: Str) {
  claim @all
    == (old @all).map(hotel => if hotel.id == id { Hotel { ..hotel, name } } else { hotel })

  at = @find(id) else return
  @all[at].name = name
}

// As with a sheet's figure, text that can't be read leaves the count blank.
pub fn Hotels.enter_count(edit self, id: Int, count: Count, text: Str) {
  spec typed = count.scale.read(text)
  claim @all.size == old @all.size
  claim every at, before in old @all {
    (@all[at].id == before.id and @all[at].name == before.name)
      and @all[at].sent == (if before.id == id and count is :sent { typed } else { before.sent })
      and @all[at].missing
        == (if before.id == id and count is :missing { typed } else { before.missing })
  }

  claim never panics

  at = @find(id) else return
  number = count.scale.read(text)
  match count {
    :sent => @all[at].sent = number
    :missing => @all[at].missing = number
  }
}

// Adds up the counts of the complete hotels, if there are any.
pub fn Hotels.overall(self) -> Tally? {
  spec complete = @all.filter(hotel => hotel.is_complete())
  claim (result is none) == complete.is_empty()
  claim if result is some(tally) {
    tally.sent == complete.sum(hotel => hotel.sent else 0)
      and tally.missing == complete.sum(hotel => hotel.missing else 0)
  }

  claim never panics

  var sent = 0, missing = 0
  for hotel in @all {
    tally = hotel.tally() else continue
    sent += tally.sent
    missing += tally.missing
  }

  if sent == 0 { none } else { Tally { sent, missing } }
}

// Returns the positions of the hotels that no order is for, in the list's order.
pub fn Hotels.left_out(self) -> List<Size> {
  claim every at, hotel in @all { result.has(at) == not hotel.is_complete() }
  claim every at in result { at < @all.size }
  claim every i in 1..result.size { result[i - 1] < result[i] }
  claim never panics

  var positions = List<Size>()
  for at, hotel in @all {
    if hotel.tally() is none { positions.push(at) }
  }

  positions
}

// Returns what labels and notices call the hotel at a position.
pub fn Hotels.title(self, at: Size) -> Text {
  require at < @all.size

  name = single_spaced(@all[at].name)
  if name.is_empty() { return "Hotel {at + 1}" }
  if @all.count(hotel => single_spaced(hotel.name) == name) > 1 {
    "{name} (line {at + 1})"
  } else {
    name
  }
}
