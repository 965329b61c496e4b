// The picture as a way to enter the library. A book is dragged to where it really stands, or
// clicked to be changed.
import page
import extra/sortable/dragging
import ./book_form
import ./bookcase { Spot }
import ./desk
import ./geometry { Picture, Point, picture_width }
import ./library { Library }
import ./scene { Scene }

// `spot` is none while the pointer is off the shelves and the basket, where letting go changes
// nothing.
data Held { book: Int, spot: Spot? = none }

fn put_down(edit library: Library, held: Held?) {
  some(Held { book, spot: some(spot) }) = held else return
  library.move_book(book, spot.place, spot.index)
}

pub view Arranging() {
  var held: Held? = none

  // The browser also sends a click if a drag ends on the book that was pressed, and that opens no
  // form. A finger lifts a book just by resting, which is only a slow tap unless the book moves.
  var is_finger = false
  var was_dragged = false

  live drag = dragging.drag<Int>(
    on.lift: lift(value),
    on.follow: aim(),
    on.drop: drop(),
    on.cancel: @held = none,
  )

  live preview = {
    var library = copy desk.library
    put_down(edit library, @held)
    library
  }

  live flagged = match desk.prospect {
    :ready(forecast) => Set.of(forecast.movers.map(mover => mover.book.id))
    else => Set<Int>()
  }

  fn grab(book: Int, press: PointerEvent) {
    (@is_finger, @was_dragged) = (press.touch, false)
    @drag.begin(book, press.handle)
  }

  fn lift(book: Int) { (@held, @was_dragged) = (Held { book }, not @is_finger) }

  // It aims by where the books stood before the drag, so that they don't flicker as they make way.
  fn aim() {
    book = @held?.book else return
    box = page.rect(".scene") else return
    zoom = picture_width / box.width
    point = Point { x: (@drag.pointer.x - box.x) * zoom, y: (@drag.pointer.y - box.y) * zoom }
    @held = Held { book, spot: Picture.of(desk.library.places()).spot_at(point, book) }
  }

  fn drop() {
    if @preview != desk.library { @was_dragged = true }
    dropped = replace(edit @held, none)
    desk.edit_library(library => put_down(edit library, dropped))
  }

  task let_go_on_escape {
    run while @held is not none

    await Window.wait_for_key("Escape")
    @held = none
  }

  task let_go_when_stale {
    restart on desk.outside_changes

    @held = none
  }

  <div class="view editable" on.touchmove={if @drag.is_lifted { event.prevent_default() }}>
    <Scene
      places={@preview.places()}
      flagged={@flagged}
      held={@held?.book}
      on.grab={grab(value.0, value.1)}
      on.pick={if not @was_dragged { book_form.open(:existing(value)) }}
    />
    <p class="hint">"Drag a book to where it stands, or tap to change it."</p>
  </div>
}
