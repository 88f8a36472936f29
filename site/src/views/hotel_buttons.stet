// The buttons that add hotels to the list and take them out.
import icons { Icon }
import widgets/toasts
import ../hotel { Hotel, max_hotels }
import ../state

pub view AddHotel() {
  fn add() {
    if state.insert_hotel(Hotel {}) is some(id) { Window.focus("hotel-{id}") }
  }

  if state.hotels.is_full() {
    <p class="muted">"The list is full, at {max_hotels} hotels."</p>
  } else {
    <button class="add" on.click={add()}><Icon name={icons.plus}/>"Add a hotel"</button>
  }
}

action remove(id: Int, title: Text) {
  overlap if running

  (hotel, at) = state.remove_hotel(id) else return
  if not await toasts.show_with_button("{title} was removed.", "Undo") { return }

  // The offer stays open while the owner makes room, or she would lose the hotel's counts.
  notice = "The list is full. Remove a hotel to make room for {title}."
  while state.insert_hotel(hotel, at: at) is none {
    if not await toasts.show_with_button(notice, "Put it back", kind: :warning, duration: 0s) {
      return
    }
  }
}

pub view RemoveHotel(id: Int, title: Str) {
  <button
    class="remove ghost icon small"
    aria-label="Remove {title}"
    data-tip="Remove"
    on.click={remove(id, title)}
  >
    <Icon name={icons.x}/>
  </button>
}
