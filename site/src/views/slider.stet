// A slider that a finger can scroll past. The browser moves a slider as soon as a finger lands on
// it, before it knows whether that finger will scroll, so the move has to wait until that's known.

// A finger that goes further than this many pixels isn't tapping.
const tap_radius = 15.0

// Where a finger came down, and the value that it would set if it were lifted now.
data Landing { x: F64, y: F64, wanted: Int? = none }

type Finger = lifted | landed(Landing) | dragging(from: Int) | scrolling

pub view Slider(at: Int, most: Int, on.set: Int, ...input) {
  var finger = Finger.lifted

  fn land(pointer: PointerEvent) {
    landing = Landing { x: pointer.client_x, y: pointer.client_y }
    @finger = if pointer.touch or pointer.pen { :landed(landing) } else { :lifted }
  }

  fn slide_to(value: Int) {
    match @finger {
      :lifted | :dragging(_) => on.set(value)
      :landed(landing) => @finger = :landed(Landing { ..landing, wanted: value })
      :scrolling => {}
    }
  }

  fn follow(pointer: PointerEvent) {
    :landed(landing) = @finger else return
    (across, down) = (pointer.client_x - landing.x, pointer.client_y - landing.y)
    if across.hypot(down) <= tap_radius { return }
    if across.abs() > down.abs() { accept(:dragging(at)) } else { @finger = :scrolling }
  }

  fn accept(next: Finger) {
    if @finger is :landed(landing) and landing.wanted is some(wanted) { on.set(wanted) }
    @finger = next
  }

  // The browser has the last word on what's a scroll, even after a drag has begun.
  fn give_way() {
    if @finger is :dragging(from) { on.set(from) }
    if @finger is not :lifted { @finger = :scrolling }
  }

  // While the page scrolls there are no pointer events, but a touch can still move the slider.
  <input
    type="range"
    min="0"
    max={most}
    value={at}
    on.input={slide_to(value)}
    on.pointerdown={land(event)}
    on.pointermove={follow(event)}
    on.pointerup={accept(:lifted)}
    on.pointercancel={give_way()}
    on.touchstart={if @finger is :lifted { @finger = :scrolling }}
    on.touchend={@finger = :lifted}
    on.touchcancel={@finger = :lifted}
    ...
  />
}
