// A slider that a finger can scroll past. The browser's own moves as soon as it's touched, so this
// one holds that back until the touch turns out to be a tap or a sideways drag.
import browser

// In pixels. By this far, a browser has decided whether a swipe is to scroll the page.
const drag_distance = 16.0

// A finger's travel is measured from where it landed. Two fingers are taken to scroll or zoom.
type Touch = absent | undecided(right: F64, down: F64) | dragging | scrolling

fn fingers_down(event: BasicEvent) -> Int {
  touch_event = browser.event_of(event.handle)?.as<browser.TouchEvent>() else panic("it's a touch")
  touch_event.target_touches.size
}

pub view Slider(at: Int, on.slide: Int, ...input) {
  var touch = Touch.absent
  var held: Int? = none

  fn hear(position: Int) {
    match @touch {
      :absent | :dragging => on.slide(position)
      :undecided(_, _) => @held = position
      :scrolling => {}
    }
  }

  fn start_drag() {
    if @touch is not :undecided(_, _) { return }
    @touch = :dragging
    if @held is some(position) { on.slide(position) }
  }

  fn travel(dx: F64, dy: F64) {
    :undecided(right, down) = @touch else return
    (x, y) = (right + dx, down + dy)
    if x.abs() > max(y.abs(), drag_distance) { start_drag() } else { @touch = :undecided(x, y) }
  }

  fn finish() {
    @touch = :absent
    @held = none
  }

  <input
    type="range"
    ...
    style.touch-action="pan-y pinch-zoom"
    value={at}
    on.input={hear(value)}
    on.touchstart={
      @touch = if fingers_down(event) == 1 { :undecided(0.0, 0.0) } else { :scrolling }
    }
    on.pointermove={travel(event.dx, event.dy)}
    on.pointerup={start_drag()}
    on.pointercancel={if @touch != :absent { @touch = :scrolling }}
    on.touchend={if fingers_down(event) == 0 { finish() }}
    on.touchcancel={finish()}
  />
}
