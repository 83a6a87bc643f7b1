// What a student does with a finger or a mouse, for page tests. Spots are in the window's pixels.
import test_tabs { BrowserTab, css, open_blank_tab }
import vectors { vec2 }
import ./camera { Spot }
import ./fraction { Value }
import ./rail { place_of }

pub type Pointer = mouse | finger

pub fn open_sized(address: Str, width: Int, height: Int, pointer: Pointer) -> BrowserTab {
  tab = open_blank_tab()
  if pointer == :finger { tab.add_touch_screen() }
  tab.resize(width, height)
  tab.visit(address)
  tab
}

pub fn scrolled(tab: BrowserTab) -> F64 { -tab.bounding_box(css("html")).y }

pub fn middle_of(tab: BrowserTab, target: Str) -> Spot {
  box = tab.bounding_box(target)
  vec2(box.x + box.width / 2.0, box.y + box.height / 2.0)
}

// Scrolls just far enough to show it.
pub fn bring_up(tab: BrowserTab, target: Str) { tab.hover(target) }

// Where a stop is on a slider's track.
pub fn stop_on(tab: BrowserTab, axis: Str, crossing: Str) -> Spot {
  track = tab.bounding_box(css("#crossing-{axis}"))
  place = place_of(Value.parse(crossing) else panic("that isn't a value"))
  vec2(track.x + 8.0 + (track.width - 16.0) * F64(place) / 13.0, track.y + track.height / 2.0)
}

fn move_to(tab: BrowserTab, pointer: Pointer, spot: Spot) {
  y = spot.y + scrolled(tab)
  match pointer {
    :mouse => tab.point_at(css("html"), spot.x, y)
    :finger => tab.finger_move(css("html"), spot.x, y)
  }
}

// Presses whatever is at `spot`, goes by each of the `moves` in turn, and lets go.
pub fn press_at(tab: BrowserTab, pointer: Pointer, spot: Spot, moves: [Spot] = []) {
  if pointer == :finger {
    tab.finger_down(css("html"), spot.x, spot.y + scrolled(tab))
  } else {
    move_to(tab, pointer, spot)
    tab.pointer_down()
  }

  var reached = spot
  for move in moves {
    reached += move
    move_to(tab, pointer, reached)
  }

  if pointer == :finger { tab.finger_up() } else { tab.pointer_up() }
}

pub fn crossings_shown(tab: BrowserTab) -> Text { tab.texts(css(".slider b")).join(" ") }
