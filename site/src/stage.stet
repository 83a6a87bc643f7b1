// The picture in its frame, where it's turned by the pointer or the keys.
import icons { Icon }
import extra/gestures
import ./picture { Picture }
import ./scene { Scene, picture_size }
import ./words { Say, say }

const radians_per_pixel = 0.009
const radians_per_key = 0.15
const glide_ms = 320.0

// The view goes back to the scene's own whenever `number` changes.
pub view Stage(scene: Scene, number: Int = 0) {
  var angles = scene.home
  var pointers = gestures.Pointers.new()
  var shown = scene.pose(scene.home)
  live goal = scene.pose(@angles)
  live crossings = scene.crossings.map(it => it.text())

  task face_new_scene {
    restart on number

    @angles = scene.home
  }

  task glide {
    restart on @goal

    // The cell keeps up with a pointer that's turning it.
    if @shown != @goal
        and @pointers.count() == 0
        and not Window.matches_media("(prefers-reduced-motion: reduce)") {
      from = @shown
      start = await Window.next_frame()
      loop {
        left = 1.0 - (await Window.next_frame() - start) / glide_ms
        if left <= 0.0 { break }
        @shown = from.toward(@goal, 1.0 - left * left * left)
      }
    }

    @shown = @goal
  }

  fn follow(event: PointerEvent) {
    motion = @pointers.move(event) else return
    @angles = @angles.turned(motion.dx * radians_per_pixel, motion.dy * radians_per_pixel)
  }

  fn turn_by_key(event: KeyEvent) {
    (right, down) = match event.key {
      "ArrowLeft" => (-1.0, 0.0)
      "ArrowRight" => (1.0, 0.0)
      "ArrowUp" => (0.0, -1.0)
      "ArrowDown" => (0.0, 1.0)
      else => return
    }

    event.prevent_default()
    @angles = @angles.turned(right * radians_per_key, down * radians_per_key)
  }

  <div class="stage dark">
    <svg
      viewBox="{-picture_size / 2.0} {-picture_size / 2.0} {picture_size} {picture_size}"
      role="img"
      tabindex="0"
      aria-label={say(:cell(@crossings.a, @crossings.b, @crossings.c))}
      on.pointerdown={if event.button == 0 { @pointers.press(event) }}
      on.pointermove={follow(event)}
      on.pointerup={@pointers.lift(event)}
      on.pointercancel={@pointers.cancel(event)}
      on.keydown={turn_by_key(event)}
    >
      <Picture scene={scene} pose={@shown}/>
    </svg>
    <div class="tools">
      <span><Icon name={icons.rotate_3d}/>{say(:turn_hint)}</span>
      <button type="button" class="small" on.click={@angles = @angles.edge_on(@goal.normal)}>
        {say(:edge_on)}
      </button>
      <button type="button" class="small" on.click={@angles = scene.home}>
        {say(:reset_view)}
      </button>
    </div>
  </div>
}
