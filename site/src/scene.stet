// The picture of the bookcase on the beach.
import ./bookcase { basket }
import ./books { Book, Shelf }
import ./directions { Directions }
import ./entry { centimeters }
import ./geometry {
  Ledge, Picture, Point, Spine, case_left, case_top, longest_shelf, picture_width,
}
import ./wording { full_name, heading, shortened }

// The books whose ids are in `flagged` have yet to be moved. Those in `on_top` are drawn last, in
// that order, so that a book slides in front of the others as it moves.
pub view Scene(
  places: List<Shelf>,
  flagged: Set<Int>,
  next: Directions? = none,
  on_top: List<Int> = [],
  held: Int? = none,
  on.grab: (Int, EventHandle),
  on.pick: Book,
) {
  live picture = Picture.of(places)
  live spines = @picture.spines.sorted_by(spine => {
    (on_top.find_last_where(id => id == spine.book.id) else -1, spine.book.id)
  })

  <svg
    class="scene"
    class.guiding={next is not none}
    viewBox="0 0 {picture_width} {@picture.height()}"
    role="img"
    aria-label="The shelves and the basket, drawn to scale"
  >
    <Beach shore={@picture.case_bottom}/>
    <Frame bottom={@picture.case_bottom}/>
    for place in basket + 1..places.size {
      <Board number={place} shelf={places[place]} ledge={@picture.ledges[place]}/>
    }
    <BasketBack ledge={@picture.ledges[basket]}/>
    for spine in @spines key spine.book.id {
      <BookSpine
        spine={spine}
        is_flagged={flagged.has(spine.book.id)}
        is_lit={next?.book.id == spine.book.id or held == spine.book.id}
        on.pointerdown={on.grab((spine.book.id, event.handle))}
        role="presentation"
        on.click={on.pick(spine.book)}
      />
    }
    <BasketFront contents={places[basket]} ledge={@picture.ledges[basket]}/>
    if next is some(directions) {
      <Arrow from={@picture.spine_of(directions.book)} to={@picture.point_of(directions.to)}/>
    }
  </svg>
}

// There are eight colors in style.css. Going by its id, a language keeps its color for good.
pub fn hue_of(language: Int) -> Int { language.floor_mod(8) }

// The sea and the sand run far past the picture's edges, to fill the page.
view Beach(shore: F64) {
  <g transform="translate(0 {shore})">
    <circle class="sun" cx="0" cy="-290" r="84"/>
    <rect class="sea" x="-4000" y="-250" width="9000" height="260"/>
    <path class="ripples" d="M-4000 -205h9000M-3950 -150h9000M-4070 -85h9000"/>
    <rect class="sand" x="-4000" y="-16" width="9000" height="90000"/>
    <path class="foam" d="M-4000 -16q50 12 100 0{"t100 0".repeat(90)}"/>
    <ellipse class="shadow" cx="450" cy="30" rx="450" ry="13"/>
    <path
      class="starfish"
      transform="translate(130 110) rotate(14)"
      d="M0-20 5-7 19-6 8 3 12 16 0 8-12 16-8 3-19-6-5-7z"
    />
  </g>
}

view Frame(bottom: F64) {
  <rect
    class="back"
    x={case_left}
    y={case_top - 20.0}
    width={longest_shelf}
    height={bottom - case_top + 20.0}
  />
  for x in [36, 850] {
    <rect class="post" x={x} y="40" width="14" height={bottom - 10.0} rx="3"/>
  }
  for stripe in 0..16 {
    <path
      class="awning"
      class.pale={stripe % 2 == 1}
      d="M{50 + stripe * 50} 8h50L{73 + stripe * 54} 58a27 22 0 0 1-54 0z"
    />
  }
}

view Board(number: Int, shelf: Shelf, ledge: Ledge) {
  top = ledge.floor - geometry.shelf_height + 22.0

  <g class="board" class.overfilled={shelf.room() < 0}>
    <rect
      class="blocked"
      x={ledge.left + ledge.width}
      y={top}
      width={longest_shelf - ledge.width}
      height={ledge.floor - top}
    />
    <rect class="plank" x={ledge.left} y={ledge.floor} width={longest_shelf} height="22"/>
    <text class="name" x={ledge.left + 6.0} y={ledge.floor + 16.0}>"Shelf {number}"</text>
    <text class="room" x={ledge.left + longest_shelf - 6.0} y={ledge.floor + 16.0}>
      {wording.room_left(shelf)}
    </text>
  </g>
}

view BookSpine(spine: Spine, is_flagged: Bool, is_lit: Bool, ...g) {
  book = spine.book
  size = min(15.0, spine.width * 0.62)
  has_title = spine.width >= 32.0 and not book.author.is_empty()
  letters = ((spine.height - 22.0) / 7.6).to_int_clamped(1, 99)

  <g
    class="book language-{hue_of(book.language)} shade-{geometry.quirk(book) % 3}"
    class.lit={is_lit}
    ...
    data-book={book.id}
    data-place={spine.place}
    style.transform="translate({spine.left}px, {spine.floor - spine.height}px)"
  >
    <title>{full_name(book)}</title>
    if is_flagged {
      <path class="flag" d="M{spine.width / 2.0 - 6.0} 2v-18l6 5 6-5v18z"/>
    }
    <rect class="cover" width={spine.width} height={spine.height} rx="3"/>
    <path class="bands" d="M0 7h{spine.width}M0 {spine.height - 7.0}h{spine.width}"/>
    if size >= 6.0 {
      <g transform="translate({spine.width / 2.0} 13) rotate(90)">
        <text class="author" y={if has_title { -7.0 } else { 0.0 }} font-size={size - 1.0}>
          {shortened(heading(book), letters - 1)}
        </text>
        if has_title {
          <text class="title" y="8">{shortened(book.title, letters + 1)}</text>
        }
      </g>
    }
  </g>
}

// An arc from the top of a book to the crack that it goes into.
view Arrow(from: Spine, to: Point) {
  (x, y) = (from.left + from.width / 2.0, from.floor - from.height - 4.0)
  tip = to.y - 132.0
  arc = "M{x} {y}C{x} {y - 60.0} {to.x} {tip - 90.0} {to.x} {tip - 14.0}"

  <g class="arrow">
    <path class="halo" d="{arc}M{to.x} {tip}V{to.y}"/>
    <path class="arc" d={arc}/>
    <path class="crack" d="M{to.x} {tip}V{to.y}"/>
    <path class="head" d="M{to.x} {tip + 4.0}l-12-22h24z"/>
  </g>
}

view BasketBack(ledge: Ledge) {
  <path
    class="handle"
    d="M{ledge.left - 6.0} {ledge.floor - 30.0}c0-110 {ledge.width + 12.0}-110 {ledge.width + 12.0} 0"
  />
}

view BasketFront(contents: Shelf, ledge: Ledge) {
  <g class="basket" transform="translate({ledge.left} {ledge.floor})">
    <path class="wicker" d="M-12-30H{ledge.width + 12.0}l-8 36H-4z"/>
    <path
      class="weave"
      d="M-8-18H{ledge.width + 8.0}M2-9H{ledge.width + 6.0}M-4 0H{ledge.width + 4.0}"
    />
    <path class="rim" d="M-12-30H{ledge.width + 12.0}"/>
    <text class="room" x={ledge.width + 6.0} y="28">
      "Basket: {centimeters(contents.load())} of {centimeters(contents.width)} cm used"
    </text>
  </g>
}
