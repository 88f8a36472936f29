// The buttons that add sheets to the book and take them out.
import icons { Icon }
import ../sheet { Sheet, Thread }
import ../state
import ./removal { offer_undo }

pub view AddSheet() {
  fn add() {
    thread = state.book.free_thread() else return
    if state.insert(Sheet { thread }) { Window.focus("name-{thread.name}") }
  }

  if state.book.free_thread() is not none {
    <button class="add" on.click={add()}><Icon name={icons.scissors}/>"Add a sheet"</button>
  }
}

action remove(thread: Thread, title: Text) {
  overlap if running

  (sheet, at) = state.remove(thread) else return
  no_room = "The book is full. Remove a sheet to make room for {title}."
  await offer_undo(title, no_room, () => state.insert(sheet, at: at))
}

pub view RemoveSheet(thread: Thread, title: Str) {
  <button
    class="remove icon small"
    aria-label="Remove {title}"
    data-tip="Remove"
    on.click={remove(thread, title)}
  >
    <Icon name={icons.x}/>
  </button>
}
