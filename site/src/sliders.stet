// A slider for each crossing, which suits a keyboard or a small screen.
import ./axes { Axis, Triple }
import ./fraction { Value }
import ./rail { place_of, stops }
import ./words { Say, say }

pub view Sliders(crossings: Triple<Value>, on.move: (Axis, Value)) {
  for axis in Axis.all {
    crossing = crossings.at(axis)
    <div class="slider axis-{axis.name}">
      <i>{axis.name}</i>
      <input
        type="range"
        id="crossing-{axis.name}"
        aria-label={say(:crossing_on(axis.name))}
        aria-valuetext={crossing.text()}
        min="0"
        max={stops.size - 1}
        value={place_of(crossing)}
        on.input={on.move((axis, stops[value].crossing))}
      />
      <b>{crossing.text()}</b>
      <Scale/>
    </div>
  }
}

// A label under each stop. Fractions are stacked, so that all 14 fit a phone.
view Scale() {
  <div class="scale" aria-hidden="true">
    for i, stop in stops key i {
      <span class="mark">
        if stop.crossing is :finite(fraction) and fraction.bottom > 1 {
          if fraction.top < 0 { "−" }
          <span class="stacked">
            <span>{fraction.top.abs()}</span>
            <span class="bar">"/"</span>
            <span>{fraction.bottom}</span>
          </span>
        } else {
          {stop.crossing.text()}
        }
      </span>
    }
  </div>
}
