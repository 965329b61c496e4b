// The dialog for typing or pasting all the shelves at once.
import drafts
import editing { Draft }
import extra/code_view
import widgets/dialog
import ./desk
import ./listing

pub view ListingDialog(on.close) {
  // The list is kept as a draft until it's used or discarded, since it may be an hour's typing.
  var text = Draft<Text>.blank().preset((edit list) => list.set(listing.write(desk.library)))
  var problem: Text? = none

  fn use_list() -> Bool {
    listed = listing.read(@text.text(), desk.library, former: desk.former_books) catch mistake {
      @problem = "Line {mistake.line}: {mistake.message}"
      return false
    }

    desk.edit_library(library => library = listed)
  }

  <dialog.AlertDialog class="listing" aria-labelledby="listing-title" on.close={on.close()}>
    <form
      edits={edit @text}
      key={1}
      on.submit={
        if not use_list() { return }
        form.reset()
        on.close()
      }
    >
      <h2 id="listing-title">"The shelves as a list"</h2>
      <p class="muted">
        "Begin each shelf with its width, as in “Shelf 60 cm”. Then give each book a line: author | title | language | thickness in cm. Rows pasted from a spreadsheet work too. "
        "The lines “Basket” and “Out” begin those books."
      </p>
      // Escape and then Tab is how the keyboard leaves this field, so Escape can't close the
      // dialog.
      <code_view.DraftCodeField
        aria-label="List of books"
        value={edit @text}
        on.keydown.escape.prevent={}
      />
      <drafts.Autosave name="list of books"/>
      if @problem is some(message) { <p class="alert danger" role="alert">{message}</p> }
      <footer>
        <button type="button" on.click={on.close()}>"Close"</button>
        <button class="primary">"Use this list"</button>
      </footer>
    </form>
  </dialog.AlertDialog>
}
