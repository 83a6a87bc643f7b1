import test_tabs { css, open_tab, wait }
import ./reading { corners_of, has_corners, spot_of }
import ./student { answer, slide }

with test_tabs

test "a wrong answer's plane is drawn across the real one, until it's put right" {
  tab = open_tab("/?name=1,1,1")
  answer(tab, "0 0 1")
  origin = spot_of(tab, ".origin")
  [a, b, c] = ["a", "b", "c"].map(axis => spot_of(tab, ".axis-{axis} .crossing") - origin)
    else panic("three axes")

  // The middle of the triangle is a third of the way up.
  low = origin + c / 3.0
  expect has_corners(tab, ".rival", [low, low + a, low + b, low + a + b])
  expect tab.is_visible("The dashed plane has your indices.")
  answer(tab, "1 1 1")
  expect tab.count(css(".rival")) == 0
  expect has_corners(tab, ".sibling", [origin + a + b, origin + a + c, origin + b + c])
}

test "an answer with the right tilt, or with none, draws no second plane" {
  tab = open_tab("/?name=2/3,1,inf")
  answer(tab, each("3/2 1 0", "3 2 inf"))
  expect tab.count(css(".feedback.wrong")) == 1 and tab.count(css(".rival")) == 0
}

test "when the crossings draw no plane, the picture says why" {
  tab = open_tab("/?build=1,2,0")
  (crossings, caption) = each(
    ("1 1/2 0", "A crossing at O doesn’t fix a plane."),
    ("inf inf inf", "No plane is parallel to all three axes."),
    ("3 2 inf", "This plane passes outside the cell."),
  )
  slide(tab, crossings)
  wait(1s)
  expect tab.texts(css(".caption")) == [caption] and corners_of(tab, ".plane").is_empty()
}
