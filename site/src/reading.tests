// Reads the picture back, for page tests.
import test_tabs { BrowserTab, css }
import vectors { vec2 }
import ./camera { Spot }

fn spot_from(pair: Str) -> Spot {
  [x, y] = pair.split(',').list().filter_map(it => it.to_float()) else panic("that isn't a spot")
  vec2(x, y)
}

// Where a part of the picture has been moved to.
pub fn spot_of(tab: BrowserTab, selector: Str) -> Spot {
  transform = tab.attribute(css(selector), "transform") else panic("it has no transform")
  spot_from(transform.replace("translate(", "").replace(")", ""))
}

pub fn corners_of(tab: BrowserTab, selector: Str) -> List<Spot> {
  points = tab.attribute(css(selector), "points") else panic("it has no points")
  points.words().list().map(pair => spot_from(pair))
}

pub fn is_close(first: Spot, second: Spot) -> Bool { (first - second).length() < 0.5 }

// Whether the polygon has these corners and no others.
pub fn has_corners(tab: BrowserTab, selector: Str, expected: [Spot]) -> Bool {
  corners = corners_of(tab, selector)
  corners.size == expected.size and expected.all(spot => corners.any(it => is_close(it, spot)))
}
