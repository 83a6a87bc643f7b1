// Where the student types a plane's indices.
import ./axes { Axis }
import ./drill
import ./words { Say, say }

pub view IndexFields() {
  <div class="fields">
    <span class="paren" aria-hidden="true">"("</span>
    for axis in Axis.all {
      <input
        id="index-{axis.name}"
        class="axis-{axis.name}"
        aria-label={axis.index}
        placeholder={axis.index}
        inputmode="numeric"
        autocomplete="off"
        value={drill.typed.at(axis)}
        on.input={drill.type_index(axis, value)}
      />
    }
    <span class="paren" aria-hidden="true">")"</span>
    // A phone's number pad may have no minus.
    for axis in Axis.all {
      <button
        type="button"
        class="ghost small"
        style.grid-column={Int(axis) + 2}
        tabindex="-1"
        data-allow-double-press=""
        aria-label={say(:change_sign(axis.index))}
        on.click={change_sign(axis)}
      >
        "+/−"
      </button>
    }
  </div>
}

fn change_sign(axis: Axis) {
  text = drill.typed.at(axis).trim().replace("−", "-").replace("+", "")
  drill.type_index(axis, if text.starts_with("-") { text.replace("-", "") } else { "-{text}" })
  Window.focus("index-{axis.name}")
}
