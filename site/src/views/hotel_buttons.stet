// The buttons that add hotels to the list and take them out.
import icons { Icon }
import ../hotel { Hotel, max_hotels }
import ../state
import ./removal { offer_undo }

pub view AddHotel() {
  fn add() {
    if state.insert_hotel(Hotel {}) is some(id) { Window.focus("hotel-{id}") }
  }

  if state.hotels.is_full() {
    <p class="muted">"The list is full, at {max_hotels} hotels."</p>
  } else {
    <button class="add" on.click={add()}><Icon name={icons.plus}/>"Add a hotel"</button>
  }
}

action remove(id: Int, title: Text) {
  overlap if running

  (hotel, at) = state.remove_hotel(id) else return
  no_room = "The list is full. Remove a hotel to make room for {title}."
  await offer_undo(title, no_room, () => state.insert_hotel(hotel, at: at) is not none)
}

pub view RemoveHotel(id: Int, title: Str) {
  <button
    class="remove ghost icon small"
    aria-label="Remove {title}"
    data-tip="Remove"
    on.click={remove(id, title)}
  >
    <Icon name={icons.x}/>
  </button>
}
