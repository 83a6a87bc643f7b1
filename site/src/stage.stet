// The picture in its frame, where it's turned by the pointer or the keys, and its handles are
// dragged.
import icons { Icon }
import vectors { vec2 }
import extra/gestures
import ./axes { Axis }
import ./camera { Camera, Spot }
import ./fraction { Value }
import ./picture { Picture }
import ./rail { handle_near, nearest_crossing, spot_for }
import ./scene { Pose, Scene, picture_size }
import ./words { Say, say }

const radians_per_pixel = 0.009
const radians_per_key = 0.15
const glide_ms = 320.0

// How many pixels from a handle's middle a press still takes hold of it.
const reach = 24.0

// How many pixels a handle can be moved without leaving its stop, however small the picture is.
const slack = 3.0

// A handle that's being dragged, with the view and the pointer's place in the window as it was
// picked up.
data Grip { axis: Axis, pointer: Int, start: Value, camera: Camera, from: Spot }

// This goes only by how far the pointer has moved. So the handle doesn't jump when it's picked up,
// or if the cell turns or the page scrolls while it's held.
fn Grip.crossing_at(self, event: PointerEvent) -> Value {
  moved = vec2(event.client_x, event.client_y) - @from
  if moved.length() <= slack { return @start }
  spot = spot_for(@start, @axis, @camera) + moved * (picture_size / event.width)
  nearest_crossing(spot, @axis, @camera)
}

fn spot_under(event: PointerEvent) -> Spot {
  vec2(event.x / event.width - 0.5, event.y / event.height - 0.5) * picture_size
}

// Explains a picture that has more than one plane, or none.
fn caption(scene: Scene, pose: Pose) -> Say? {
  if scene.crossings.any(it => it.is_zero()) { return :through_origin }
  if scene.crossings.all(it => it is :infinite) { return :all_parallel }
  if pose.section().is_empty() { return :misses_cell }
  if scene.rival is not none { return :rival }
  if scene.family(pose.cell).is_empty() { none } else { :family }
}

// The view goes back to the scene's own whenever `view_key` changes.
pub view Stage(scene: Scene, view_key: Int, on.move: (Axis, Value)) {
  var angles = scene.home
  var pointers = gestures.Pointers.new()
  var grip: Grip? = none
  var shown = scene.pose(scene.home)
  live goal = scene.pose(@angles)
  live crossings = scene.crossings.map(it => it.text())

  task face_new_scene {
    restart on view_key

    @angles = scene.home
    @grip = none
  }

  task glide {
    restart on @goal

    // The cell keeps up with a pointer that's turning it.
    if @shown != @goal
        and @pointers.count() == 0
        and not Window.matches_media("(prefers-reduced-motion: reduce)") {
      from = @shown
      start = await Window.next_frame()
      loop {
        left = 1.0 - (await Window.next_frame() - start) / glide_ms
        if left <= 0.0 { break }
        @shown = from.toward(@goal, 1.0 - left * left * left)
      }
    }

    @shown = @goal
  }

  fn press(event: PointerEvent) {
    if event.button != 0 or @grip is not none { return }
    spot = spot_under(event)
    under = handle_near(spot, reach * picture_size / event.width, scene.crossings, @shown.camera)
    if scene.markers is :handles(_) and @pointers.count() == 0 and under is some(axis) {
      @grip = Grip {
        axis,
        pointer: event.id,
        start: scene.crossings.at(axis),
        camera: @shown.camera,
        from: vec2(event.client_x, event.client_y),
      }
    } else {
      @pointers.press(event)
    }
  }

  fn release(event: PointerEvent) {
    if @grip?.pointer == event.id { @grip = none }
    @pointers.lift(event)
  }

  // A drag that the browser interrupts is undone.
  fn cancel(event: PointerEvent) {
    if @grip is some(grip) and grip.pointer == event.id { on.move((grip.axis, grip.start)) }
    release(event)
  }

  fn follow(event: PointerEvent) {
    if @grip is some(grip) and grip.pointer == event.id {
      on.move((grip.axis, grip.crossing_at(event)))
      return
    }

    motion = @pointers.move(event) else return
    @angles = @angles.turned(motion.dx * radians_per_pixel, motion.dy * radians_per_pixel)
  }

  fn turn_by_key(event: KeyEvent) {
    (right, down) = match event.key {
      "ArrowLeft" => (-1.0, 0.0)
      "ArrowRight" => (1.0, 0.0)
      "ArrowUp" => (0.0, -1.0)
      "ArrowDown" => (0.0, 1.0)
      else => return
    }

    event.prevent_default()
    @angles = @angles.turned(right * radians_per_key, down * radians_per_key)
  }

  <div id="stage" class="stage dark">
    <svg
      viewBox="{-picture_size / 2.0} {-picture_size / 2.0} {picture_size} {picture_size}"
      role="img"
      tabindex="0"
      data-sets-answer=""
      aria-label={say(:cell(@crossings.a, @crossings.b, @crossings.c))}
      on.pointerdown={press(event)}
      on.pointermove={follow(event)}
      on.pointerup={release(event)}
      on.pointercancel={cancel(event)}
      on.keydown={turn_by_key(event)}
    >
      <Picture scene={scene} pose={@shown}/>
    </svg>
    if caption(scene, @goal) is some(words) { <p class="caption">{say(words)}</p> }
    <div class="tools">
      <span>
        <Icon name={icons.rotate_3d}/>
        {say(if scene.markers is :handles(_) { :drag_hint } else { :turn_hint })}
      </span>
      <button type="button" class="small" on.click={@angles = @angles.edge_on(@goal.normal)}>
        {say(:edge_on)}
      </button>
      <button type="button" class="small" on.click={@angles = scene.home}>
        {say(:reset_view)}
      </button>
    </div>
  </div>
}
