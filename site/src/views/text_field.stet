// A text field with an undo of its own. The browser has one history for the whole page, which goes
// to whichever field was edited last, and can't bring back text that the page has rewritten.
import browser
import extra/undo
import widgets/shortcuts

// What the last key did. A run of typing, and any erasing just before it, is one step to undo.
type Stroke = nothing | typed | erased

action pass_on(input_type: Text, field: Element) {
  overlap if running

  _ = await field.dispatch_event(InputEvent("beforeinput", input_type: input_type))
}

// `on.type` has the text at each key, and after each undo or redo. `on.restore` follows those two.
pub view TextField(text: Str, on.type: Text, on.restore, ...input) {
  var history = undo.History<Text>.new()
  var last_stroke = Stroke.nothing
  var is_erasing = false

  fn write(typed: Str) {
    if typed != text {
      if @last_stroke is :nothing or (@is_erasing and @last_stroke is :typed) {
        @history.record(text)
      }

      @last_stroke = if @is_erasing { :erased } else { :typed }
    }

    on.type(typed)
  }

  fn restore(is_redo: Bool) {
    var restored = Text(text)
    if not (if is_redo { @history.redo(edit restored) } else { @history.undo(edit restored) }) {
      return
    }

    @last_stroke = :nothing
    on.type(restored)
    on.restore()
  }

  fn prepare(field: HTMLInputElement, change: InputEvent) {
    if change.input_type is not ("historyUndo" | "historyRedo") {
      @is_erasing = change.input_type.starts_with("delete")
      if field.selection_start != field.selection_end { @last_stroke = :nothing }
      return
    }

    // The browser's menu, or Ctrl+Z outside any field, sends its undo to the field that was edited
    // last. If another has the cursor, it's meant for that one.
    change.prevent_default()
    focused = document.query_selector("input:not([type=range]):focus")
    if focused is some(other) and other != field {
      pass_on(change.input_type, other)
    } else {
      field.focus()
      restore(change.input_type == "historyRedo")
    }
  }

  <input
    autocomplete="off"
    value={text}
    on.mount={element.on_beforeinput(change => prepare(element, change))}
    on.focus={@last_stroke = :nothing}
    on.input={write(value)}
    on.keydown={
      keys = shortcuts.keys_of(event) else return
      if keys is "mod+z" | "mod+shift+z" | "mod+y" {
        event.prevent_default()
        restore(keys != "mod+z")
      }
    }
    ...
  />
}
