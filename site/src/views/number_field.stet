import ../entry { Scale }
import ./text_field { TextField }

// Text as it was typed, and what it was read as then.
data Draft { text: Text, units: Int? }

// A ruled line with a label and a number. `on.type` has the text at each key, and `on.finish` comes
// once the person has pressed Enter, undone an edit or left the field. `children` end the line.
// A blank is marked as a gap, unless `blank_means` says what it stands for.
pub view NumberField(
  label: Str,
  full_label: Str,
  scale: Scale,
  units: Int?,
  suffix: Str = "",
  is_required: Bool = false,
  blank_means: Str? = none,
  on.type: Text,
  on.finish,
  children: view() = view() {},
) {
  // What's typed stays as it is, so that "1." isn't rewritten to "1.00" under the cursor.
  var draft: Draft? = none

  // A change of currency can make a draft read differently, though the figure stays as it was. The
  // field then goes back to showing the figure.
  live text = if @draft is some(draft) and scale.read(draft.text) == draft.units {
    draft.text
  } else {
    units.map(it => scale.write(it)) else ""
  }

  live is_invalid = (is_required or not @text.is_blank()) and scale.read(@text) is none

  <div class="field">
    <label class.blank={@text.is_blank() and blank_means is none}>
      <span class="label">{label}</span>
      <span class="unit">
        if scale.notation is :money(currency) { {currency.sign} }
      </span>
      <TextField
        class="figure"
        aria-label={full_label}
        aria-invalid={@is_invalid}
        inputmode={if scale.places == 0 { "numeric" } else { "decimal" }}
        placeholder={blank_means else "?"}
        text={@text}
        on.type={
          @draft = Draft { text: value, units: scale.read(value) }
          on.type(value)
        }
        on.restore={on.finish()}
        on.change={on.finish()}
        on.blur={if not @is_invalid { @draft = none }}
      />
      <span class="unit">{suffix}</span>
    </label>
    children()
    if @is_invalid {
      <p role="alert">
        {scale.advice(@text)}
        if is_required and units is some(kept) { " Until then, it stays at {scale.write(kept)}." }
        if blank_means is some(meaning) { " Until then, it’s {meaning}." }
      </p>
    }
  </div>
}

// A number that can't be missing. It counts at each key, since a reload or a finger on the slider
// never finishes the edit. Text that's refused brings back the number from before the edit.
// Otherwise "150" would leave behind the 15 that was typed on the way.
pub view RequiredField(label: Str, scale: Scale, units: Int, suffix: Str, on.set: Int) {
  var before_edit: Int? = none

  fn enter(text: Str) {
    fallback = @before_edit else units
    @before_edit = fallback
    on.set(scale.read(text) else fallback)
  }

  <NumberField
    label={label}
    full_label={label}
    scale={scale}
    units={units}
    suffix={suffix}
    is_required={true}
    on.type={enter(value)}
    on.finish={@before_edit = none}
  />
}
