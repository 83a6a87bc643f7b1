// A button can give way to another control as it's pressed, as "Next question" does to a slider.
// This keeps a second press on that spot from every control that's marked `data-sets-answer`.
import browser
import vectors { vec2 }
import ./camera { Spot }

// It's a little over a second, since a busy phone hears of a press late.
const pause = 1100ms

// How many pixels a second press may stray, and still be on the same spot.
const mouse_slack = 3.0
const finger_slack = 20.0

// A button that's been pressed at `spot`. Places are on the screen and not in the window, which
// slides as a phone's keyboard closes.
data Pressed {
  corner: Spot,
  size: Spot,
  spot: Spot,
  time: MonotonicTime,
  has_mouse_moved: Bool = false,
}

fn Pressed.covers(self, spot: Spot, is_mouse: Bool, now: MonotonicTime) -> Bool {
  slack = if is_mouse { mouse_slack } else { finger_slack }
  Spot { x, y } = spot - @corner
  -slack <= x <= @size.x + slack
    and -slack <= y <= @size.y + slack
    and (now - @time <= pause or (is_mouse and not @has_mouse_moved))
}

fn spot_of(event: MouseEvent) -> Spot { vec2(event.screen_x, event.screen_y) }

fn hit(event: Event, selector: Str) -> Element? { event.target?.as<Element>()?.closest(selector) }

fn sets_answer(event: Event) -> Bool { hit(event, "[data-sets-answer]") is not none }

fn drop(event: Event) {
  event.prevent_default()
  event.stop_propagation()
}

// Whether things have places to measure. A long test says no, since measuring needs Chromium.
pub port Layout {
  exists() -> Bool
}

pub data BrowserLayout {}

pub BrowserLayout is Layout {
  fn exists(self) -> Bool { true }
}

pub view SecondPressGuard() {
  var latest: Pressed? = none

  // A press is judged as it begins, and that goes for its click too.
  var is_second = false

  task listen {
    if not Layout.exists() { return }
    window.on_pointerdown(event => press(event), capture: true)
    window.on_pointermove(event => follow(event), capture: true)
    window.on_click(event => click(event), capture: true)
    await until false
  }

  fn press(event: browser.PointerEvent) {
    @is_second = @latest is some(pressed)
      and pressed.covers(spot_of(event), event.pointer_type == "mouse", Clock.monotonic())
    if @is_second and sets_answer(event) { drop(event) }
  }

  fn follow(event: browser.PointerEvent) {
    if event.pointer_type == "mouse" and edit @latest is some(pressed) {
      if (spot_of(event) - pressed.spot).length() > mouse_slack { pressed.has_mouse_moved = true }
    }
  }

  fn click(event: MouseEvent) {
    // A key's click has no place.
    if event.detail == 0 { return }
    if sets_answer(event) {
      if @is_second { drop(event) }
    } else if hit(event, "button, a") is some(button) {
      box = button.get_bounding_client_rect()
      @latest = Pressed {
        corner: spot_of(event) - vec2(event.client_x - box.x, event.client_y - box.y),
        size: vec2(box.width, box.height),
        spot: spot_of(event),
        time: Clock.monotonic(),
      }
    }
  }
}
