// The screen for entering the library and seeing what tonight will take.
import icons { Icon }
import widgets/dialog
import widgets/tabs
import ./alphabets { Alphabets }
import ./arranging { Arranging }
import ./book_form { BookDialog }
import ./clicks
import ./desk
import ./example
import ./shelves { Shelves }
import ./tonight { Tonight }

table Tab   | label: Str {
  tonight   | "Tonight"
  shelves   | "Shelves"
  alphabets | "Alphabets"
}

pub view Preparing() {
  var tab = Tab.tonight

  fn enter_own_books() {
    desk.edit_library(library => library.clear_shelves())
    @tab = :shelves
  }

  // If she stays paused, Tonight says why. On a phone, she may be far down the list of books.
  fn leave_pause(button: desk.Button) {
    desk.press(button)
    @tab = :tonight
    Window.scroll_to("beach")
  }

  <Arranging/>
  <section class="panel preparing">
    <div class="toolbar">
      <tabs.Tabs
        id="parts"
        aria-label="Library"
        items={Tab.all}
        selected={@tab}
        on.select={@tab = value}
      >
        view label(part) { {part.label} }
      </tabs.Tabs>
      <button
        class="ghost icon"
        aria-label="Undo"
        title="Undo"
        disabled={not desk.can_undo}
        on.click={if clicks.is_step(event) { desk.undo_edit() }}
      >
        <Icon name={icons.undo_2}/>
      </button>
      <button
        class="ghost icon"
        aria-label="Redo"
        title="Redo"
        disabled={not desk.can_redo}
        on.click={if clicks.is_step(event) { desk.redo_edit() }}
      >
        <Icon name={icons.redo_2}/>
      </button>
    </div>
    <tabs.Panel id="parts" class="sheet" key={@tab}>
      match @tab {
        :tonight => {
          if desk.is_unreadable {
            <p class="alert danger" role="alert">
              "The library that was saved here couldn't be read."
            </p>
          }
          if desk.has_lost_track {
            <p class="alert danger" role="alert">
              "The saved moves can't be followed, so the shelves are shown as they were "
              if desk.is_paused { "after your last correction. " } else { "before you started. " }
              "If you moved any books, empty the basket and correct the order under Shelves."
            </p>
          }
          if desk.is_paused {
            <PauseNotice/>
          } else if desk.library == example.library() {
            <ExampleNotice on.leave={enter_own_books()}/>
          }
          <Tonight/>
        }
        :shelves => <Shelves/>
        :alphabets => <Alphabets/>
      }
    </tabs.Panel>
    if desk.is_paused {
      <footer class="paused">
        <button class="large" disabled={not desk.can_undo_correction} on.click={leave_pause(:back)}>
          "Undo correction"
        </button>
        <button class="primary large" autofocus on.click={leave_pause(:resume)}>
          <Icon name={icons.play}/>"Resume"
        </button>
      </footer>
    }
  </section>
  <BookDialog/>
  <dialog.ConfirmDialog/>
}

view PauseNotice() {
  <p class="muted">
    <strong>"Paused."</strong>
    " Enter loans, returns and other changes under Shelves."
    if desk.is_stopping { " You've stopped early, so Resume only empties the basket." }
  </p>
}

view ExampleNotice(on.leave) {
  <p class="muted">
    "This is an example library. Try it out, or "
    <button class="link" on.click={on.leave()}>"enter your own books"</button>
    "."
  </p>
}
