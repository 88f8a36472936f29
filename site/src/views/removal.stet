// What follows the removal of a sheet or a hotel.
import widgets/toasts

// Says that something was removed, and offers to undo that. `title` is the one that it had, so that
// the notices say which one went. `put_back` returns false if there's no room for it, and the owner
// is then told `no_room`.
pub fn offer_undo(title: Str, no_room: Str, put_back: fn() -> Bool) {
  if not await toasts.show_with_button("{title} was removed.", "Undo") { return }

  // The offer stays open while the owner makes room, or she would lose what she had entered.
  while not put_back() {
    if not await toasts.show_with_button(no_room, "Put it back", kind: :warning, duration: 0s) {
      return
    }
  }
}
