// After a flick, the page glides on. The touch that stops it is part of scrolling, and isn't a tap.
import browser

// Whether this touchstart is such a touch, which is the only kind that a page can't cancel.
pub fn is_stopped_by(touchstart: EventHandle) -> Bool {
  browser.event_of(touchstart) is some(event) and not event.cancelable
}
