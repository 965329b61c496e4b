// Where the volunteer enters the shelves, and the books on them as they stand now.
import icons { Icon }
import extra/sortable
import widgets/dialog
import widgets/menus
import widgets/toasts
import ./book_form
import ./bookcase { basket }
import ./books { Book, Shelf, Width }
import ./clicks
import ./desk
import ./entry { centimeters }
import ./example
import ./library { Library }
import ./listing_form { ListingDialog }
import ./recognizing { with_known_ids }
import ./scene { hue_of }
import ./wording { full_name }

fn move_book(move: sortable.Move<Int>) {
  desk.edit_library(library => library.move_book(move.id, move.to.list, move.to.index))
}

pub view Shelves() {
  live rows = desk.library.places().map(place => place.books)
  live board =
    sortable.board(@rows, book => book.id, book => full_name(book), on.move: move_book(value))

  <p class="muted">
    "List each shelf as it stands now, from left to right. Drag a book to move it, or open it to mark it as out."
  </p>
  <Tools/>
  if not desk.library.out.is_empty() { <Out/> }
  <section class="shelf">
    <BasketHeading contents={desk.library.places()[basket]}/>
    <sortable.Column board={@board} index={basket} label="Basket">
      view row(book) { <BookRow book={book}/> }
    </sortable.Column>
    <AddButton place={basket}/>
  </section>
  for at, shelf in desk.library.shelves key at {
    <section class="shelf">
      <ShelfHeading at={at} shelf={shelf}/>
      <sortable.Column board={@board} index={at + 1} label="Shelf {at + 1}">
        view row(book) { <BookRow book={book}/> }
      </sortable.Column>
      <AddButton place={at + 1}/>
    </section>
  }
  <button on.click={desk.edit_library(library => library.add_shelf())}>"Add a shelf"</button>
}

// The next row slides under her finger, so a second click would change that one.
view Out() {
  fn hand_back(id: Int) { desk.edit_library(library => library.hand_back(id)) }

  fn remove(id: Int) { desk.edit_library(library => library.remove_book(id)) }

  <section class="shelf out">
    <div class="heading"><h3>"Out"</h3></div>
    <ul aria-label="Out" tabindex="-1">
      for book in desk.library.out {
        <li class="entry language-{hue_of(book.language)}">
          <span><b>{book.title}</b> <small>{book.author}</small></span>
          <button
            class="small"
            aria-label="Handed back {book.title}"
            on.click={if clicks.is_first(event) { hand_back(book.id) }}
          >
            "Handed back"
          </button>
          <button
            class="ghost icon small"
            aria-label="Remove {book.title}"
            on.click={if clicks.is_first(event) { remove(book.id) }}
          >
            <Icon name={icons.trash}/>
          </button>
        </li>
      }
    </ul>
  </section>
}

view AddButton(place: Size) {
  <button class="ghost" on.click={book_form.open(:new_in(place))}>
    <Icon name={icons.plus}/>{wording.add_to(place)}
  </button>
}

view Tools() {
  var is_listing = false

  task close_when_stale {
    restart on desk.outside_changes

    @is_listing = false
  }

  <div class="row">
    <button class="small" on.click={@is_listing = true}>
      <Icon name={icons.list}/>"Edit as a list"
    </button>
    <menus.Menu class="ghost small">
      view label() { "Start over" <Icon name={icons.chevron_down}/> }
      <menus.MenuItem on.click={clear()}>"Clear shelves"</menus.MenuItem>
      <menus.MenuItem on.click={load_example()}>"Load example"</menus.MenuItem>
    </menus.Menu>
  </div>
  if @is_listing { <ListingDialog on.close={@is_listing = false}/> }
}

action clear() {
  skip if running

  detail = "Every book is removed, even if it's in the basket or out. The widths and the alphabets are kept."
  if await dialog.confirm(
    "Clear the shelves?",
    detail: detail,
    accept: "Clear",
    is_destructive: true,
  ) {
    desk.edit_library(library => library.clear_shelves())
  }
}

action load_example() {
  skip if running

  detail = "It replaces your shelves, books and alphabets."
  if await dialog.confirm(
    "Load the example?",
    detail: detail,
    accept: "Replace",
    is_destructive: true,
  ) {
    // Partway through an evening, its books mustn't pass for ones that she has moved.
    var loaded = example.library()
    if desk.is_paused {
      loaded = with_known_ids(loaded, desk.library, desk.former_books)
    }

    desk.edit_library(library => library = copy loaded)
  }
}

view BasketHeading(contents: Shelf) {
  <div class="heading">
    <h3>"Basket"</h3>
    <WidthField label="Basket width" place={basket} width={contents.width}/>
    if contents.books.is_empty() {
      <small>"of books, side by side"</small>
    } else {
      <Room shelf={contents}/>
    }
  </div>
}

view Room(shelf: Shelf) {
  <small class="room" class.danger={shelf.room() < 0}>{wording.room_left(shelf)}</small>
}

view ShelfHeading(at: Size, shelf: Shelf) {
  // The next shelf gets this very button, so even two separate clicks would remove that one too.
  action remove(click: PointerEvent) {
    skip if running

    if clicks.is_first(click) { desk.edit_library(library => _ = library.shelves.remove(at)) }
    await clicks.settle()
  }

  <div class="heading">
    <h3>"Shelf {at + 1}"</h3>
    <WidthField label="Width of shelf {at + 1}" place={at + 1} width={shelf.width}/>
    <Room shelf={shelf}/>
    if shelf.books.is_empty() {
      <button class="ghost icon" aria-label="Remove shelf {at + 1}" on.click={remove(event)}>
        <Icon name={icons.trash}/>
      </button>
    }
  </div>
}

// A width that can't be read is turned down, and the field goes back to what it was.
view WidthField(label: Str, place: Size, width: Width) {
  fn enter(text: Str) {
    match entry.read_width(text) {
      some(entered) => desk.edit_library(library => library.set_width(place, entered))
      none => toasts.show(entry.width_rule, kind: :error)
    }
  }

  <span class="input">
    <input
      aria-label={label}
      inputmode="decimal"
      value={centimeters(width)}
      on.change={enter(value)}
    />
    <span>"cm"</span>
  </span>
}

view BookRow(book: Book) {
  <div class="entry language-{hue_of(book.language)}">
    <span><b>{book.title}</b> <small>{book.author}</small></span>
    <small>"{centimeters(book.thickness)} cm"</small>
    <button
      class="ghost icon small"
      aria-label="Change {book.title}"
      on.click={book_form.open(:existing(book))}
    >
      <Icon name={icons.pencil}/>
    </button>
  </div>
}
