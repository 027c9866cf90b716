// A dialog for replacing the expected screens with a pasted report.
import icons { Icon }
import widgets/dialog
import ../rules/report { read_report }
import ../state/audience

const example = "390, 3, 5200\n412x915, 2.625, 3100\nOffice monitor, 1920, 1, 2400"

pub view PasteButton() {
  var is_open = false

  // The text is kept out here, so that a stray click outside the dialog doesn't lose it.
  var text = ""
  var problem: Text? = none

  fn submit() {
    screens = read_report(@text) catch bad {
      @problem = bad.reason
      return
    }

    audience.replace_all(screens)
    (@is_open, @text, @problem) = (false, "", none)
  }

  <button on.click={@is_open = true}>
    <Icon name={icons.clipboard_paste}/>"Paste from analytics"
  </button>
  if @is_open {
    <dialog.Dialog aria-label="Paste screens" on.close={@is_open = false}>
      <form on.submit={submit()}>
        <h2>"Paste your own screens"</h2>
        <label>
          "One screen to a line"
          <textarea
            aria-label="Screens"
            rows="8"
            style.min-height="10rem"
            style.max-height="50vh"
            placeholder={example}
            autofocus
            value={edit @text}
            on.input={@problem = none}
          ></textarea>
          <small>
            "Give a width in CSS pixels, a density and a number of visits, with commas or tabs between them. A name can go first."
          </small>
        </label>
        if @problem is some(reason) { <p class="danger" role="alert">{reason}</p> }
        <footer>
          <button type="button" on.click={@is_open = false}>"Cancel"</button>
          <button class="primary">"Replace the screens"</button>
        </footer>
      </form>
    </dialog.Dialog>
  }
}
