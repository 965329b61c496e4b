// Where things go in the picture of the bookcase. Widths are drawn to one scale.
import ./bookcase { Spot, basket }
import ./books { Book, Shelf }
import ./directions { Gap }

pub const picture_width = 900.0
pub const case_left = 50.0
pub const case_top = 92.0
pub const shelf_height = 178.0

pub const longest_shelf = 800.0
const largest_scale = 3.0
const sand_height = 186.0

// A book that's dropped this near goes in, since a small basket is hard to hit with a finger.
const basket_reach = 60.0

// A row of books begins at `left`, and stands on `floor`.
pub data Ledge { left: F64, floor: F64, width: F64 }
pub data Spine { book: Book, place: Size, left: F64, floor: F64, width: F64, height: F64 }
pub data Point { x: F64, y: F64 }

// The ledges are in the order of the places, so the basket's is first.
pub data Picture { ledges: List<Ledge>, spines: List<Spine>, case_bottom: F64 }

// An overfilled shelf is drawn too, with its books sticking out past the end.
pub fn Picture.of(places: [Shelf]) -> Picture {
  longest = places.map(place => max(Int(place.width), place.load())).max() else 0
  scale = min(longest_shelf / F64(max(longest, 1)), largest_scale)
  case_bottom = case_top + shelf_height * F64(places.size - 1)

  var ledges = List<Ledge>(), spines = List<Spine>()
  for place, shelf in places {
    width = F64(shelf.width) * scale
    ledge = if place == basket {
      // An overfilled basket moves left, so that all its books stay in the picture.
      Ledge {
        left: case_left + longest_shelf - max(width, F64(shelf.load()) * scale),
        floor: case_bottom + sand_height - 36.0,
        width,
      }
    } else {
      Ledge { left: case_left, floor: case_top + shelf_height * F64(place) - 22.0, width }
    }

    ledges.push(ledge)
    spines.extend(stand(shelf.books, place, ledge, scale))
  }

  Picture { ledges, spines, case_bottom }
}

fn stand(books: [Book], place: Size, ledge: Ledge, scale: F64) -> List<Spine> {
  var spines = List<Spine>(), left = ledge.left
  for book in books {
    width = F64(book.thickness) * scale
    height = 116.0 + F64(quirk(book) % 6) * 4.0
    spines.push(Spine { book, place, left, floor: ledge.floor, width, height })
    left += width
  }

  spines
}

// A number that's always the same for a title, to vary the books' heights and shades.
pub fn quirk(book: Book) -> Int { book.title.bytes.sum(byte => Int(byte)) }

pub fn Picture.height(self) -> F64 { @case_bottom + sand_height }

pub fn Picture.spine_of(self, book: Book) -> Spine {
  @spines.first_where(spine => spine.book.id == book.id) else panic("every book is drawn")
}

// The foot of the crack that a book is to go into.
pub fn Picture.point_of(self, gap: Gap) -> Point {
  ledge = @ledges[gap.spot.place]
  neighbor = gap.left else return Point { x: ledge.left, y: ledge.floor }
  spine = @spine_of(neighbor)
  Point { x: spine.left + spine.width, y: ledge.floor }
}

// The shelf or the basket that this point is over.
fn Picture.place_at(self, point: Point) -> Size? {
  if not (0.0 <= point.x <= picture_width and case_top <= point.y <= @height()) { return none }
  if point.y >= @case_bottom {
    return if point.x >= @ledges[basket].left - basket_reach { basket } else { none }
  }

  row = try ((point.y - case_top) / shelf_height).floor().to_int()
  Size.of(basket + 1 + row)
}

// Where a book that's dragged to this point would go.
pub fn Picture.spot_at(self, point: Point, held: Int) -> Spot? {
  place = try @place_at(point)
  index = @spines.count(spine => {
    spine.place == place and spine.book.id != held and spine.left + spine.width / 2.0 < point.x
  })

  Spot { place, index }
}
