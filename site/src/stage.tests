import test_tabs { BrowserTab, css, open_tab, wait }
import vectors
import ./reading { corners_of, has_corners, is_close, spot_of }

with test_tabs

fn open_plane() -> BrowserTab { open_tab("/?name=1,-1/2,2/3") }

test "the plane is drawn through its crossings, with beads that divide the edges evenly" {
  tab = open_plane()
  origin = spot_of(tab, ".origin")
  (a, b, c) = (
    spot_of(tab, ".axis-a .crossing"),
    spot_of(tab, ".axis-b .crossing"),
    spot_of(tab, ".axis-c .crossing"),
  )
  expect has_corners(tab, ".plane", [a, b, c])
  expect tab.texts(css(".crossing text")) == ["1", "−1/2", "2/3"]

  // An edge is 280 long, and is seen from 1.18 radians round and 0.36 up.
  expect is_close(a - origin, vectors.vec2(-258.9, 37.6))
  expect is_close(b - origin, vectors.vec2(-53.3, -45.6))
  expect is_close(c - origin, vectors.vec2(0.0, -174.7))
  expect tab.count(css(".bead")) == 3
  expect is_close(spot_of(tab, ".axis-c .bead:first-child"), origin.mix(c, 0.5))
}

test "the arrow keys turn the cell, and Reset view turns it back" {
  tab = open_plane()
  before = spot_of(tab, ".axis-a .crossing")
  tab.press_in(css(".stage > svg"), "right")
  wait(1s)
  expect spot_of(tab, ".axis-a .crossing").x > before.x + 10.0
  tab.click("Reset view")
  wait(1s)
  expect spot_of(tab, ".axis-a .crossing") == before
}

test "a drag turns the cell until it's let go" {
  tab = open_plane()
  before = spot_of(tab, ".axis-a .crossing")
  tab.point_at(css(".stage > svg"), 40.0, 40.0)
  tab.pointer_down()
  tab.point_at(css(".stage > svg"), 90.0, 40.0)
  tab.pointer_up()
  turned = spot_of(tab, ".axis-a .crossing")
  expect turned.x > before.x + 40.0
  tab.point_at(css(".stage > svg"), 200.0, 40.0)
  wait(1s)
  expect spot_of(tab, ".axis-a .crossing") == turned
}

test "Edge on makes the plane a line" {
  tab = open_plane()
  tab.click("Edge on")
  wait(1s)
  [p, q, r] = corners_of(tab, ".plane") else panic("it should be a triangle")
  expect (q - p).normalize_or_zero().cross(r - p).abs() < 0.5
}
