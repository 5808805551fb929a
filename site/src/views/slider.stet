// A slider that the page can be scrolled from. The browser moves one as soon as a finger lands, so
// that's held back until the finger has lifted or gone sideways.
import browser
import ../gliding
import ../typing

// A finger that hasn't strayed this many pixels is tapping. One that has gone this much further
// across than up or down isn't going to scroll.
const slop = 16.0

// The slider is `free` to move for a mouse, the keys, or a finger that's dragging it.
type Grip = free | undecided(finger: Int, x: F64, y: F64) | scrolling

// `on.finish` ends the run of `on.slide`s that one press makes.
pub view Slider(position: F64, on.slide: F64, on.finish, ...input) {
  var slider: HTMLInputElement? = none
  var grip = Grip.free
  var aimed_at = 0.0

  // For a mouse, Stet enters her typing before this runs.
  fn land(event: PointerEvent) {
    can_scroll = event.touch or event.pen
    @grip = if can_scroll { :undecided(event.id, event.client_x, event.client_y) } else { :free }
    @aimed_at = @slider?.value_as_number else position
  }

  fn aim(at: F64) {
    @aimed_at = at
    if @grip == :free { return on.slide(at) }
    if @slider is some(held) { held.value_as_number = position }
  }

  fn move(event: PointerEvent) {
    :undecided(finger, x, y) = @grip else return
    lead = (event.client_x - x).abs() - (event.client_y - y).abs()
    if finger == event.id and lead > slop { await accept() }
  }

  fn lift(event: PointerEvent) {
    if @grip is :undecided(_, _, y) and (event.client_y - y).abs() <= slop { await accept() }
    await on.finish()
  }

  fn accept() {
    @grip = :free
    await typing.enter()
    await on.slide(@aimed_at)
  }

  // The browser may go on moving the slider after it has begun to scroll, until the touch ends.
  <input
    type="range"
    ...
    value={position}
    on.mount={@slider = element}
    on.pointerdown={land(event)}
    on.touchstart={if gliding.is_stopped_by(event.handle) { @grip = :scrolling }}
    on.input={aim(value)}
    on.pointermove={await move(event)}
    on.pointerup={await lift(event)}
    on.change={on.finish()}
    on.pointercancel={if @grip != :free { @grip = :scrolling }}
    on.touchend={@grip = :free}
    on.touchcancel={@grip = :free}
  />
}
