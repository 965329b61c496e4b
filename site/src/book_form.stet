// The dialog for adding books to a shelf or the basket, or changing one.
import widgets/dialog
import widgets/toasts
import ./books { Book }
import ./clicks
import ./desk
import ./entry { centimeters, read_thickness, tidy }
import ./wording { full_name }

pub type Subject = new_in(place: Size) | existing(Book)

var subject: Subject? = none

pub fn open(chosen: Subject) { @subject = chosen }

fn close() { @subject = none }

task close_when_stale {
  restart on desk.outside_changes

  close()
}

pub view BookDialog() {
  if @subject is some(chosen) {
    <dialog.AlertDialog aria-labelledby="book-form-title" on.close={close()}>
      <BookForm about={chosen}/>
    </dialog.AlertDialog>
  }
}

// A new book starts with the language of the one that it will follow.
fn first_draft(about: Subject) -> Book {
  match about {
    :existing(book) => book
    :new_in(place) => {
      last = desk.library.places().get(place)?.books.last()
      language = last?.language else desk.library.languages.first()?.id else 0
      Book { id: 0, author: "", title: "", language, thickness: 20 }
    }
  }
}

view BookForm(about: Subject) {
  var draft = first_draft(about)
  var thickness = centimeters(first_draft(about).thickness)
  var problem: Text? = none
  var last_added: Text? = none

  fn submit() {
    (@problem, @last_added) = (none, none)
    title = tidy(@draft.title)
    if title.is_empty() {
      @problem = "The book needs a title."
    } else if read_thickness(@thickness) is some(measured) {
      save(Book { ..@draft, author: tidy(@draft.author), title, thickness: measured })
    } else {
      @problem = entry.thickness_rule
    }
  }

  // After adding a book the form stays open, since she's working her way along the shelf.
  fn save(book: Book) {
    :new_in(place) = about else {
      desk.edit_library(library => library.update_book(book))
      return close()
    }

    former = copy desk.former_books
    if not desk.edit_library(library => library.add_book(place, book, former)) { return }
    (@draft.author, @draft.title, @last_added) = ("", "", full_name(book))
    Window.focus("author")
  }

  <form on.submit={submit()}>
    <h2 id="book-form-title">
      if about is :new_in(place) { {wording.add_to(place)} } else { "Change this book" }
    </h2>
    <label>
      "Author"
      <input id="author" autofocus placeholder="Surname, first name" value={edit @draft.author}/>
    </label>
    <label>"Title" <input value={edit @draft.title}/></label>
    <div class="pair">
      <label>
        "Language"
        <select value={edit @draft.language}>
          for language in desk.library.languages {
            <option value={language.id}>{language.name}</option>
          }
        </select>
      </label>
      <label>"Thickness in cm" <input inputmode="decimal" value={edit @thickness}/></label>
    </div>
    <small>"A rough thickness will do. If in doubt, round up."</small>
    if @problem is some(message) { <p class="alert danger" role="alert">{message}</p> }
    <p role="status">
      if @last_added is some(name) { "Added {name}." }
    </p>
    if about is :existing(book) {
      <button type="button" on.click={mark_out(book)}>"Mark as out"</button>
    }
    <footer>
      if about is :existing(book) {
        <button type="button" class="ghost danger" on.click={remove(book)}>"Remove"</button>
      }
      <button type="button" on.click={close()}>"Close"</button>
      // The second half of a double click would find the form cleared, and complain.
      <button class="primary" on.click={if not clicks.is_first(event) { event.prevent_default() }}>
        if about is :new_in(_) { "Add book" } else { "Save" }
      </button>
    </footer>
  </form>
}

fn mark_out(book: Book) {
  desk.edit_library(library => library.mark_out(book.id))
  close()
}

fn remove(book: Book) {
  if desk.edit_library(library => library.remove_book(book.id)) {
    toasts.show("Removed {full_name(book)}.")
  }

  close()
}
