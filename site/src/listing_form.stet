// The dialog for typing or pasting all the shelves at once.
import extra/code_view
import widgets/dialog
import ./desk
import ./listing

pub view ListingDialog(on.close) {
  var text = listing.write(desk.library)
  var problem: Text? = none

  fn submit() {
    shelves = listing.read(@text, desk.library) catch mistake {
      @problem = "Line {mistake.line}: {mistake.message}"
      return
    }

    desk.edit_library(library => library.shelves = shelves)
    on.close()
  }

  // A stray click outside mustn't throw away a long list, so this is an AlertDialog.
  <dialog.AlertDialog class="listing" aria-labelledby="listing-title" on.close={on.close()}>
    <form on.submit={submit()}>
      <h2 id="listing-title">"The shelves as a list"</h2>
      <p class="muted">
        "Begin each shelf with its width, as in “Shelf 60 cm”. Then give each book a line: author | title | language | thickness in cm. Rows pasted from a spreadsheet work too."
      </p>
      // Escape and then Tab is how the keyboard leaves this field, so Escape can't close the
      // dialog.
      <code_view.CodeField
        aria-label="List of books"
        value={edit @text}
        on.keydown.escape.prevent={}
      />
      if @problem is some(message) { <p class="alert danger" role="alert">{message}</p> }
      <footer>
        <button type="button" on.click={on.close()}>"Close"</button>
        <button class="primary">"Use this list"</button>
      </footer>
    </form>
  </dialog.AlertDialog>
}
