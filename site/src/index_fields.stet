// Where the student types a plane's indices.
import ./axes { Axis, Triple }
import ./words { say }

pub view IndexFields(typed: Triple<Text>, on.type: (Axis, Text)) {
  fn change_sign(axis: Axis) {
    text = typed.at(axis).trim().replace("−", "-").replace("+", "")
    on.type((axis, if text.starts_with("-") { text.replace("-", "") } else { "-{text}" }))
    Window.focus("index-{axis.name}")
  }

  <div class="fields">
    <span class="paren" aria-hidden="true">"("</span>
    for axis in Axis.all {
      <input
        id="index-{axis.name}"
        class="axis-{axis.name}"
        aria-label={axis.index}
        placeholder={axis.index}
        inputmode="numeric"
        autocomplete="off"
        value={typed.at(axis)}
        on.input={on.type((axis, value))}
      />
    }
    <span class="paren" aria-hidden="true">")"</span>
    // A phone's number pad may have no minus.
    for axis in Axis.all {
      <button
        type="button"
        class="ghost small"
        style.grid-column={Int(axis) + 2}
        tabindex="-1"
        data-allow-double-press=""
        data-sets-answer=""
        aria-label={say(:change_sign(axis.index))}
        on.click={change_sign(axis)}
      >
        "+/−"
      </button>
    }
  </div>
}
