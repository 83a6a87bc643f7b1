// A cell to play with, where the indices follow the crossings and nothing is marked.
import icons { Icon }
import ./axes { Axis, triple }
import ./camera { Angles }
import ./draft { Draft }
import ./drill
import ./fraction { Value, ratio, whole }
import ./geometry { Point, normal_of }
import ./link { link_to, linked_question }
import ./notation { Miller }
import ./plane { Indices, Plane }
import ./question { Direction }
import ./scene { Scene }
import ./sliders { Sliders }
import ./stage { Stage }
import ./summary { Summary }
import ./words { say }

const classics: List<Indices> = [
  triple(1, 0, 0), triple(1, 1, 0), triple(1, 1, 1), triple(1, -1, 0),
  triple(2, 1, 0), triple(1, 1, 2), triple(1, -1, 1), triple(3, 2, 1),
]

var crossings = triple(whole(1), ratio(2, 3), whole(1))
var shows_family = false

// The view is chosen afresh each time that a classic plane is picked.
var picks = 0

live chosen = Plane.through(@crossings)

fn place(axis: Axis, crossing: Value) { @crossings.at(axis) = crossing }

fn pick(indices: Indices) {
  @crossings = (Plane.named(indices) else panic("each classic is a plane")).crossings
  @picks += 1
}

// `on.resume` is for a link to the question that the address already sets, which goes nowhere.
pub view Explore(on.resume) {
  home = Angles.showing(@chosen.map(plane => normal_of(plane)) else Point.zero())

  <div class="bench">
    <Stage
      scene={Scene {
        crossings: @crossings,
        home,
        markers: :handles(none),
        shows_family: @shows_family,
      }}
      view_key={@picks}
      on.move={place(value.0, value.1)}
    />
    <div class="beside">
      <section class="panel">
        <p class="eyebrow">{say(:explore_prompt)}</p>
        <h2 aria-live="polite">
          if @chosen is some(plane) {
            <Miller indices={plane.indices.map(index => whole(index))}/>
          } else {
            {say(:no_plane)}
          }
        </h2>
        <Sliders crossings={@crossings} on.move={place(value.0, value.1)}/>
        <label>
          <input type="checkbox" role="switch" checked={edit @shows_family}/>{say(:show_family)}
        </label>
      </section>
      if @chosen is some(plane) { <Summary plane={plane}/> }
      <Classics/>
      if @chosen is some(plane) { <Links plane={plane} on.resume={on.resume()}/> }
      <Draft plane={@chosen}/>
    </div>
  </div>
}

view Classics() {
  <section class="panel">
    <p class="eyebrow">{say(:classics)}</p>
    <div class="classics">
      for i, indices in classics key i {
        <button on.click={pick(indices)}>
          <Miller indices={indices.map(index => whole(index))}/>
        </button>
      }
    </div>
  </section>
}

view Links(plane: Plane, on.resume) {
  fn follow(direction: Direction, text: Str) {
    if drill.link is :sets(question) and linked_question(direction, text) == question {
      on.resume()
    }
  }

  <div class="links">
    if link_to(:naming, plane) is some(text) {
      <a href="?name={text}" on.click={follow(:naming, text)}>
        <Icon name={icons.link}/>{say(:link(:naming))}
      </a>
    }
    if link_to(:building, plane) is some(text) {
      <a href="?build={text}" on.click={follow(:building, text)}>
        <Icon name={icons.link}/>{say(:link(:building))}
      </a>
    }
  </div>
}
