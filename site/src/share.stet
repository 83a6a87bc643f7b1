// A link to this page, to be copied and passed on.
import browser
import icons { Icon }
import router
import ./words { Say, say }

// `query` has to be safe in an address as it is.
pub view Share(label: Str, query: Str) {
  var outcome: Say? = none
  var origin = window.origin
  live link = "{@origin}{router.url.cut('?').0.cut('#').0}?{query}"

  task clear_outcome {
    restart on @link

    @outcome = none
  }

  fn copy_link() {
    claim never uses Storage.set

    @outcome = if await Clipboard.write(@link) { :copied } else { :not_copied }
  }

  <div class="share">
    <label><span>{label}</span><input readonly value={@link}/></label>
    <button on.click={await copy_link()}><Icon name={icons.link}/>{say(:copy_link)}</button>
    <p role="status">
      if @outcome is some(words) { {say(words)} }
    </p>
  </div>
}
