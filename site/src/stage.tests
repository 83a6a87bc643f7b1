import test_tabs { BrowserTab, css, open_blank_tab, open_tab, wait }
import vectors
import ./bank
import ./camera { Angles }
import ./geometry { normal_of }
import ./pointing { Pointer, crossings_shown, middle_of, open_sized, press_at, scrolled }
import ./rail { stops }
import ./reading { corners_of, has_corners, is_close, spot_of }
import ./student { hand_in, sign, slide, verdict }

with test_tabs

const frame = ".stage > svg"

fn open_plane() -> BrowserTab { open_tab("/?name=1,-1/2,2/3") }

test "the plane is drawn through its crossings, with beads that divide the edges evenly" {
  tab = open_plane()
  origin = spot_of(tab, ".origin")
  (a, b, c) = (
    spot_of(tab, ".axis-a .crossing"),
    spot_of(tab, ".axis-b .crossing"),
    spot_of(tab, ".axis-c .crossing"),
  )
  expect has_corners(tab, ".plane", [a, b, c])
  expect tab.texts(css(".crossing text")) == ["1", "−1/2", "2/3"]

  // An edge is 280 long, and is seen from −0.53 radians round and 0.46 up.
  expect is_close(a - origin, vectors.vec2(141.5, 107.3))
  expect is_close(b - origin, vectors.vec2(-120.8, 31.4))
  expect is_close(c - origin, vectors.vec2(0.0, -167.3))
  expect tab.count(css(".bead")) == 3
  expect is_close(spot_of(tab, ".axis-c .bead:first-child"), origin.mix(c, 0.5))
}

fn edge_a(tab: BrowserTab) -> Spot { spot_of(tab, ".axis-a .crossing") - spot_of(tab, ".origin") }

test "the arrow keys turn the cell, and Reset view turns it back" {
  tab = open_plane()
  before = edge_a(tab)
  tab.press_in(css(frame), "right")
  wait(1s)
  expect is_close(edge_a(tab), vectors.vec2(176.1, 96.7))
  tab.click("Reset view")
  wait(1s)
  expect edge_a(tab) == before
}

test "a drag turns the cell until it's let go" {
  tab = open_plane()
  before = edge_a(tab)
  tab.point_at(css(frame), 40.0, 40.0)
  tab.pointer_down()
  tab.point_at(css(frame), 90.0, 40.0)
  tab.pointer_up()
  turned = edge_a(tab)
  expect turned.x > before.x + 40.0
  tab.point_at(css(frame), 200.0, 40.0)
  wait(1s)
  expect edge_a(tab) == turned
}

test "Edge on makes the plane a line" {
  tab = open_plane()
  tab.click("Edge on")
  wait(1s)
  [p, q, r] = corners_of(tab, ".plane") else panic("it should be a triangle")
  expect (q - p).normalize_or_zero().cross(r - p).abs() < 0.5
}

fn stop_at(tab: BrowserTab, axis: Str, crossing: Str) -> Spot {
  spot_of(tab, ".axis-{axis} [data-crossing='{crossing}']")
}

fn drag_handle(tab: BrowserTab, axis: Str, from: Str, to: Str) {
  (start, end) = (stop_at(tab, axis, from), stop_at(tab, axis, to))
  tab.point_at(css(frame), start.x, start.y)
  tab.pointer_down()
  tab.point_at(css(frame), end.x, end.y)
  tab.pointer_up()
}

test "a plane is built by dragging its handles, which are fixed once it's right" {
  tab = open_tab("/?build=1,-2,0")
  drag_handle(tab, "a", "2/3", "1")
  drag_handle(tab, "b", "2/3", "−1/2")
  drag_handle(tab, "c", "2/3", "∞")
  tab.click("Check")
  expect verdict(tab) == "Right: 1, −1/2, ∞"
  drag_handle(tab, "a", "1", "1/3")
  expect tab.texts(css(".handle")) == ["1", "−1/2", "∞"]
}

test "a handle doesn't jump when it's picked up by its edge" {
  tab = open_tab("/?build=1,2,0")
  Spot { x, y } = stop_at(tab, "c", "2/3")
  tab.point_at(css(frame), x, y + 20.0)
  tab.pointer_down()
  tab.point_at(css(frame), x + 1.0, y + 20.0)
  expect tab.texts(css(".handle.axis-c")) == ["2/3"]
  tab.point_at(css(frame), x, y + 46.0)
  expect tab.texts(css(".handle.axis-c")) == ["1/2"]
}

test "a second finger doesn't disturb a drag, and an interrupted drag is undone" {
  tab = open_blank_tab()
  tab.add_touch_screen()
  tab.resize(390, 800)
  tab.visit("/?build=1,2,0")
  (start, end) = (stop_at(tab, "b", "2/3"), stop_at(tab, "b", "−1"))
  tab.finger_down(css(frame), start.x, start.y)
  tab.finger_move(css(frame), end.x, end.y)
  tab.finger_down(css(frame), 20.0, 20.0, finger: 2)
  tab.finger_move(css(frame), 300.0, 30.0, finger: 2)
  expect tab.texts(css(".handle.axis-b")) == ["−1"] and stop_at(tab, "b", "−1") == end
  tab.cancel_touch()
  expect tab.texts(css(".handle.axis-b")) == ["2/3"]

  tab.finger_down(css(frame), start.x, start.y)
  tab.finger_move(css(frame), end.x, end.y)
  tab.finger_up()
  expect tab.texts(css(".handle.axis-b")) == ["−1"]
}

// The address of a plane to build, for each view that one starts in.
fn first_views() -> List<Text> {
  var views = List<Angles>(), addresses = List<Text>()
  for question in bank.questions(:building) {
    home = Angles.showing(normal_of(question.plane))
    if views.has(home) { continue }
    views.push(home)
    indices = question.plane.indices
    addresses.push("/?build={indices.a},{indices.b},{indices.c}")
  }

  addresses
}

test "no number on the a axis touches another or its name, in any view that a question starts in" {
  tab = open_tab("/")
  tab.resize(each(340, 1280), 800)
  for address in first_views() {
    tab.visit(address)
    boxes = tab.bounding_boxes(css(".rail.axis-a text"))
    expect boxes.size == 8
    for i, box in boxes { expect not boxes[..i].any(other => other.overlaps(box)) }
  }
}

fn handle_spot(tab: BrowserTab, axis: Str) -> Spot {
  middle_of(tab, css(".handle.axis-{axis} circle"))
}

// Drags the background, from near a top corner of the picture.
fn turn_by(tab: BrowserTab, pointer: Pointer, move: Spot) {
  box = tab.bounding_box(css(frame))
  x = if move.x < 0.0 { box.x + box.width - 20.0 } else { box.x + 20.0 }
  press_at(tab, pointer, vectors.vec2(x, box.y + 20.0), moves: [move])
  wait(1s)
}

test "seen from above, c stays where it is, and a drag from its handle turns the cell" {
  tab = open_sized("/?sheet=b1,-2,1", 1280, 800, :mouse)
  sign(tab, "Awa")
  slide(tab, "1 -1/2 1")
  turn_by(tab, :mouse, vectors.vec2(0.0, 300.0))
  middle = handle_spot(tab, "c")
  press_at(tab, :mouse, middle, moves: [vectors.vec2(1.0, 0.0)])
  expect crossings_shown(tab) == "1 −1/2 1"
  press_at(tab, :mouse, middle, moves: [vectors.vec2(0.0, -90.0)])
  expect crossings_shown(tab) == "1 −1/2 1" and handle_spot(tab, "c").y < middle.y - 100.0
  hand_in(tab)
  expect tab.texts(css(".score")) == ["1 of 1"]
}

// A question's first view is 0.53 radians round and 0.46 up, and a pixel turns it by 0.009.
test "along any axis, a drag from its handle turns the cell, even with another handle under it" {
  (axis, right, down) = each(
    ("a", 59.0, -51.0),
    ("b", -116.0, -51.0),
    ("c", 0.0, 130.0),
    ("b", 233.0, -51.0),
    ("a", 59.0 - 30.0, -51.0),
  )
  (width, pointer) = each((1280, Pointer.mouse), (340, Pointer.finger))
  tab = open_sized("/?build=1,2,3", width, 800, pointer)
  slide(tab, ["a", "b", "c"].map(it => if it == axis { "1/3" } else { "0" }).join(" "))
  tab.scroll_by(css("h2"), 0.0, -2000.0)
  turn_by(tab, pointer, vectors.vec2(right, down))
  (before, edges) = (crossings_shown(tab), tab.attribute(css(".edges.near"), "d"))
  press_at(tab, pointer, handle_spot(tab, axis), moves: [vectors.vec2(40.0, -40.0)])
  expect crossings_shown(tab) == before and tab.attribute(css(".edges.near"), "d") != edges
}

test "however small the picture, a handle that's moved by two pixels stays at its stop" {
  set_time_limit(120s)
  tab = open_sized("/?build=1,2,3", each(200, 340), 800, :mouse)
  slide(tab, "1/2 -1/2 1/2")
  tab.scroll_by(css("h2"), 0.0, -2000.0)
  for _ in 0..8 {
    for axis in ["a", "b", "c"] {
      for move in [vectors.vec2(2.0, 0.0), vectors.vec2(0.0, -2.0)] {
        press_at(tab, :mouse, handle_spot(tab, axis), moves: [move])
        expect crossings_shown(tab) == "1/2 −1/2 1/2"
      }
    }

    turn_by(tab, :mouse, vectors.vec2(10.0, 15.0))
  }
}

test "a handle that's held stays at its stop while the cell turns or the page scrolls" {
  tab = open_sized("/?build=1,2,3", 1280, 500, :mouse)
  Spot { x, y } = handle_spot(tab, "c")
  tab.point_at(css("html"), x, y)
  tab.pointer_down()
  if each(true, false) {
    for _ in 0..6 { tab.press("down") }
  } else {
    tab.press("pagedown")
  }

  wait(1s)
  tab.point_at(css("html"), x + 5.0, y + scrolled(tab))
  expect crossings_shown(tab) == "2/3 2/3 2/3" and handle_spot(tab, "c").y != y
}

test "each handle reaches each stop on a small phone, in any view that a question starts in" {
  set_time_limit(120s)
  axis = each("a", "b", "c")
  tab = open_sized("/", 340, 800, :mouse)
  for address in first_views() {
    tab.visit(address)
    start = stop_at(tab, axis, "2/3")
    tab.point_at(css(frame), start.x, start.y)
    tab.pointer_down()
    for stop in stops {
      Spot { x, y } = stop_at(tab, axis, stop.crossing.text())
      tab.point_at(css(frame), x, y)
      expect tab.texts(css(".handle.axis-{axis}")) == [stop.crossing.text()]
    }

    tab.pointer_up()
  }
}
