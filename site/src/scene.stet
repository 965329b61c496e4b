// The picture of the bookcase on the beach.
import ./bookcase { basket }
import ./books { Book, Shelf }
import ./directions { Directions }
import ./geometry { Ledge, Picture, Point, Spine, longest_shelf, picture_width }
import ./scenery { BasketBack, BasketFront, Beach, Frame }
import ./wording { full_name, heading, shortened }

// The books whose ids are in `flagged` have yet to be moved. Those in `on_top` are drawn last, in
// that order, so that a book slides in front of the others as it moves.
pub view Scene(
  places: List<Shelf>,
  flagged: Set<Int>,
  next: Directions? = none,
  on_top: List<Int> = [],
  held: Int? = none,
  on.grab: (Int, PointerEvent),
  on.pick: Book,
) {
  live picture = Picture.of(places)
  live spines = @picture.spines.sorted_by(spine => {
    (on_top.find_last_where(id => id == spine.book.id) else -1, spine.book.id)
  })

  <svg
    class="scene"
    class.guiding={next is not none}
    viewBox="0 0 {picture_width} {@picture.height()}"
    role="img"
    aria-label="The shelves and the basket, drawn to scale"
  >
    <Beach shore={@picture.case_bottom}/>
    <Frame bottom={@picture.case_bottom}/>
    for place in basket + 1..places.size {
      <Board number={place} shelf={places[place]} ledge={@picture.ledges[place]}/>
    }
    <BasketBack ledge={@picture.ledges[basket]}/>
    for spine in @spines key spine.book.id {
      <BookSpine
        spine={spine}
        is_flagged={flagged.has(spine.book.id)}
        is_lit={next?.book.id == spine.book.id or held == spine.book.id}
        on.pointerdown={on.grab((spine.book.id, event))}
        role="presentation"
        on.click={on.pick(spine.book)}
      />
    }
    <BasketFront contents={places[basket]} ledge={@picture.ledges[basket]}/>
    if next is some(directions) {
      <Arrow
        key={on_top.size}
        from={@picture.spine_of(directions.book)}
        to={@picture.point_of(directions.to)}
      />
    }
  </svg>
}

// There are eight colors in style.css. Going by its id, a language keeps its color for good.
pub fn hue_of(language: Int) -> Int { language.floor_mod(8) }

view Board(number: Int, shelf: Shelf, ledge: Ledge) {
  top = ledge.floor - geometry.shelf_height + 22.0

  <g class="board" class.overfilled={shelf.room() < 0}>
    <rect
      class="blocked"
      x={ledge.left + ledge.width}
      y={top}
      width={longest_shelf - ledge.width}
      height={ledge.floor - top}
    />
    <rect class="plank" x={ledge.left} y={ledge.floor} width={longest_shelf} height="22"/>
    <text class="name" x={ledge.left + 6.0} y={ledge.floor + 16.0}>"Shelf {number}"</text>
    <text class="room" x={ledge.left + longest_shelf - 6.0} y={ledge.floor + 16.0}>
      {wording.room_left(shelf)}
    </text>
  </g>
}

view BookSpine(spine: Spine, is_flagged: Bool, is_lit: Bool, ...g) {
  book = spine.book
  size = min(15.0, spine.width * 0.62)
  has_title = spine.width >= 32.0 and not book.author.is_empty()
  letters = ((spine.height - 22.0) / 7.6).to_int_clamped(1, 99)

  <g
    class="book language-{hue_of(book.language)} shade-{geometry.quirk(book) % 3}"
    class.lit={is_lit}
    ...
    data-book={book.id}
    data-place={spine.place}
    style.transform="translate({spine.left}px, {spine.floor - spine.height}px)"
  >
    <title>{full_name(book)}</title>
    if is_flagged {
      <path class="flag" d="M{spine.width / 2.0 - 6.0} 2v-18l6 5 6-5v18z"/>
    }
    <rect class="cover" width={spine.width} height={spine.height} rx="3"/>
    <path class="bands" d="M0 7h{spine.width}M0 {spine.height - 7.0}h{spine.width}"/>
    if size >= 6.0 {
      <g transform="translate({spine.width / 2.0} 13) rotate(90)">
        <text class="author" y={if has_title { -7.0 } else { 0.0 }} font-size={size - 1.0}>
          {shortened(heading(book), letters - 1)}
        </text>
        if has_title {
          <text class="title" y="8">{shortened(book.title, letters + 1)}</text>
        }
      </g>
    }
  </g>
}

// An arc from the top of a book to the crack that it goes into.
view Arrow(from: Spine, to: Point) {
  (x, y) = (from.left + from.width / 2.0, from.floor - from.height - 4.0)
  tip = to.y - 132.0
  arc = "M{x} {y}C{x} {y - 60.0} {to.x} {tip - 90.0} {to.x} {tip - 14.0}"

  <g class="arrow">
    <path class="halo" d="{arc}M{to.x} {tip}V{to.y}"/>
    <path class="arc" d={arc}/>
    <path class="crack" d="M{to.x} {tip}V{to.y}"/>
    <path class="head" d="M{to.x} {tip + 4.0}l-12-22h24z"/>
  </g>
}
