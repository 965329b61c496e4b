// Where the volunteer orders the languages, and enters each one's alphabet.
import icons { Icon }
import extra/sortable { Sortable }
import ./book_form
import ./desk
import ./filing { Language }
import ./language_form { LanguageDialog, Letters }
import ./scene { hue_of }
import ./wording { full_name }

pub view Alphabets() {
  var editing: Language? = none

  task close_when_stale {
    restart on desk.outside_changes

    @editing = none
  }

  fn add() {
    @editing = Language { id: desk.library.unused_language_id(), name: "", alphabet: "" }
  }

  <p class="muted">
    "Books are shelved by language in this order, and then by author and title in that language's alphabet."
  </p>
  <Strays/>
  <Sortable
    items={desk.library.languages}
    id={language => language.id}
    name={language => language.name}
    label="Languages"
    on.move={desk.edit_library(library => value.apply(edit library.languages, it => it.id))}
  >
    view row(language) {
      <LanguageRow language={language} on.change={@editing = language}/>
    }
  </Sortable>
  <button on.click={add()}>"Add a language"</button>
  if @editing is some(language) {
    <LanguageDialog key={language.id} language={language} on.close={@editing = none}/>
  }
}

view LanguageRow(language: Language, on.change) {
  <div class="entry language-{hue_of(language.id)}">
    <span>
      <span>
        <b>{language.name}</b>
        <small>" · {desk.library.books_in(language.id).with_noun("book", "books")}"</small>
      </span>
      <Letters entered={language.alphabet}/>
    </span>
    <button class="ghost icon small" aria-label="Change {language.name}" on.click={on.change()}>
      <Icon name={icons.pencil}/>
    </button>
  </div>
}

pub view Strays() {
  live misspelled = desk.library.misspelled()

  if @misspelled.is_empty() { return }
  <details class="strays">
    <summary>
      "{@misspelled.size.with_noun("book has", "books have")} a letter from outside the alphabet"
    </summary>
    <p>
      "Such a letter files after all the others. Correct the book, or add the letter to its alphabet."
    </p>
    <ul>
      for (book, letter) in @misspelled key book.id {
        <li>
          <button class="link" on.click={book_form.open(:existing(book))}>{full_name(book)}</button>
          ": “{letter}” isn't in the {desk.library.language_name(book.language)} alphabet."
        </li>
      }
    </ul>
  </details>
}
