// A text field with an undo of its own. The browser has one history for the whole page, which goes
// to whichever field was edited last, and can't bring back text that the page has rewritten.
import browser
import extra/undo
import widgets/shortcuts

// What the last key did. A run of typing, and any erasing just before it, is one step to undo.
type Stroke = nothing | typed | erased

fn is_undo_or_redo(change: InputEvent) -> Bool {
  change.input_type is "historyUndo" | "historyRedo"
}

// `on.type` has the text at each key, and after each undo or redo. `on.restore` follows those two.
pub view TextField(text: Str, on.type: Text, on.restore, ...input) {
  var history = undo.History<Text>.new()
  var last_stroke = Stroke.nothing
  var is_erasing = false
  var has_cursor = false

  fn write(typed: Str) {
    if typed != text {
      if @last_stroke is :nothing or (@is_erasing and @last_stroke is :typed) {
        @history.record(text)
      }

      @last_stroke = if @is_erasing { :erased } else { :typed }
    }

    on.type(typed)
  }

  fn restore(is_redo: Bool) {
    var restored = Text(text)
    if not (if is_redo { @history.redo(edit restored) } else { @history.undo(edit restored) }) {
      return
    }

    @last_stroke = :nothing
    on.type(restored)
    on.restore()
  }

  fn take_over(change: InputEvent) {
    change.prevent_default()
    change.stop_propagation()
    restore(change.input_type == "historyRedo")
  }

  // The browser's menu sends its undo to the field that was edited last, wherever the cursor is.
  task catch_stray_undo {
    run while @has_cursor

    document.on_beforeinput(change => if is_undo_or_redo(change) { take_over(change) })
    await until not @has_cursor
  }

  fn prepare(field: HTMLInputElement, change: InputEvent) {
    if not is_undo_or_redo(change) {
      @is_erasing = change.input_type.starts_with("delete")
      if field.selection_start != field.selection_end { @last_stroke = :nothing }
    } else if document.query_selector("input:not([type=range]):focus") is none {
      // With the cursor in no field, the one that was edited last is the one that's meant.
      field.focus()
      take_over(change)
    }
  }

  <input
    autocomplete="off"
    value={text}
    on.mount={element.on_beforeinput(change => prepare(element, change))}
    on.focusin={@has_cursor = true}
    on.focusout={
      @has_cursor = false
      @last_stroke = :nothing
    }
    on.input={write(value)}
    on.keydown={
      keys = shortcuts.keys_of(event) else return
      if keys is "mod+z" | "mod+shift+z" | "mod+y" {
        event.prevent_default()
        restore(keys != "mod+z")
      }
    }
    ...
  />
}
