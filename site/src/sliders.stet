// A slider for each crossing, which suits a keyboard or a small screen.
import ./axes { Axis, Triple }
import ./fraction { Value }
import ./rail { place_of, stops }
import ./words { say }

// How many pixels the end stops are in from the ends of the track, as sliders.css draws them.
const inset = 8.0

// How many pixels a finger goes sideways before it's dragging. By then, a browser that's going to
// scroll has begun to.
const slack = 15.0

// A pointer that's down on a track, where it landed, and the crossing that it found there.
data Press { pointer: Int, x: F64, y: F64, start: Value, is_dragging: Bool }

pub view Sliders(crossings: Triple<Value>, on.move: (Axis, Value)) {
  for axis in Axis.all {
    crossing = crossings.at(axis)
    <div class="slider axis-{axis.name}">
      <i>{axis.name}</i>
      <Track axis={axis} crossing={crossing} on.move={on.move((axis, value))}/>
      <b>{crossing.text()}</b>
      <Scale/>
    </div>
  }
}

fn crossing_under(event: PointerEvent) -> Value {
  share = (event.x - inset) / (event.width - 2.0 * inset)
  stops[(share * F64(stops.size - 1)).round().to_int_clamped(0, stops.size - 1)].crossing
}

// A browser's slider jumps to a finger as it lands, even if the finger goes on to scroll the page.
// So the input has only the keys, and the label round it takes the pointer.
view Track(axis: Axis, crossing: Value, on.move: Value) {
  var held: Press? = none

  fn press(event: PointerEvent) {
    if event.button != 0 or @held is not none { return }
    @held = Press {
      pointer: event.id,
      x: event.client_x,
      y: event.client_y,
      start: crossing,
      is_dragging: not (event.touch or event.pen),
    }

    follow(event)
  }

  fn follow(event: PointerEvent) {
    if edit @held is some(held) and held.pointer == event.id {
      (across, down) = ((event.client_x - held.x).abs(), (event.client_y - held.y).abs())
      if across > max(slack, down) { held.is_dragging = true }
      if held.is_dragging { on.move(crossing_under(event)) }
    }
  }

  // The browser has taken the finger, as it does to scroll.
  fn cancel(event: PointerEvent) {
    if @held is some(held) and held.pointer == event.id and held.is_dragging { on.move(held.start) }
  }

  <label
    class="track"
    data-sets-answer=""
    role="presentation"
    on.pointerdown={press(event)}
    on.pointermove={follow(event)}
    on.pointercancel={cancel(event)}
    on.lostpointercapture={if @held?.pointer == event.id { @held = none }}
    // A tap is a click. A touch that only stops the page from scrolling on isn't.
    on.click={if event.target_is_self { on.move(crossing_under(event)) }}
  >
    <input
      type="range"
      id="crossing-{axis.name}"
      aria-label={say(:crossing_on(axis.name))}
      aria-valuetext={crossing.text()}
      min="0"
      max={stops.size - 1}
      value={place_of(crossing)}
      on.input={on.move(stops[value].crossing)}
    />
  </label>
}

// A label under each stop. Fractions are stacked, so that all 14 fit a phone.
view Scale() {
  <div class="scale" aria-hidden="true">
    for i, stop in stops key i {
      <span class="mark">
        if stop.crossing is :finite(fraction) and fraction.bottom > 1 {
          if fraction.top < 0 { "−" }
          <span class="stacked">
            <span>{fraction.top.abs()}</span>
            <span class="bar">"/"</span>
            <span>{fraction.bottom}</span>
          </span>
        } else {
          {stop.crossing.text()}
        }
      </span>
    }
  </div>
}
