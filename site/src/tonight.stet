// Says what tonight's reshelving will take, or what stands in its way.
import icons { Icon }
import ./alphabets { Strays }
import ./bookcase
import ./desk
import ./entry { centimeters }
import ./prospect { Forecast }
import ./scene { hue_of }
import ./wording { full_name, room_left }

pub view Tonight() {
  <Strays/>
  match desk.prospect {
    :ready(forecast) => <Ready forecast={forecast}/>
    :in_order => <Verdict title="Everything is in order">"No book needs to move."</Verdict>
    :no_books => <Verdict title="The shelves are empty">
      "Enter the books under Shelves, in the order that they stand now."
    </Verdict>
    :overfilled(numbers) => <Verdict title="The measurements don't add up">
      for number in numbers {
        if number == bookcase.basket { "The basket" } else { "Shelf {number}" }
        " holds {room_left(desk.library.places()[number])}. "
      }
      "Correct its width, or some of the thicknesses, under Shelves."
    </Verdict>
    // Reading a list gives each book an id of its own.
    :repeated_ids => <Verdict title="The saved library is damaged">
      "Two of its books have been mixed up. To mend that, go to Shelves, and press “Edit as a list” and then “Use this list”."
    </Verdict>
    :too_little_shelf => <Verdict title="In order, the books wouldn't fit">
      "A book can't be split between two shelves, so sorting them wastes some room. "
      "Add a shelf, or take a book or two out of the library."
    </Verdict>
    :too_many_orders => <Verdict title="In order, the books may not fit">
      "One title has so many copies of different thicknesses that not all their orders could be tried. "
      "Add a shelf, or take some of those copies out of the library."
    </Verdict>
    :jammed(enough) => <Verdict title="The basket may be too small">
      "No way was found to get the books past each other. "
      match enough {
        some(width) => "A basket that holds {centimeters(width)} cm of books would be enough."
        none => "Try adding a shelf."
      }
    </Verdict>
  }
  if desk.prospect.is_stuck() and (desk.is_paused or not desk.library.in_basket.is_empty()) {
    <button class="large" on.click={desk.press(:stop)}>
      <Icon name={icons.moon}/>"Stop early"
    </button>
  }
}

view Verdict(title: Str, children: view()) {
  <div class="verdict">
    <h2>{title}</h2>
    <p>children()</p>
  </div>
}

view Ready(forecast: Forecast) {
  total = forecast.plan.route.start.catalog.size

  <div class="verdict">
    <h2>"{forecast.staying} of {total} books can stay put"</h2>
    <p>"That much is already in order. The guide leads you through moving the books with flags."</p>
  </div>
  <dl class="figures">
    <div><dt>"To move"</dt><dd>{forecast.movers.size}</dd></div>
    <div><dt>"Moves"</dt><dd>{forecast.plan.route.moves.size}</dd></div>
    <div><dt>"Most in basket"</dt><dd>"{centimeters(forecast.fullest_basket)} cm"</dd></div>
  </dl>
  if forecast.extra > 0 {
    <p class="alert warning">
      "The basket is tight. A larger one would leave {forecast.extra.with_noun("more book", "more books")} untouched."
    </p>
  }
  if not desk.is_paused {
    <button class="primary large" on.click={desk.press(:start)}>
      "Start reshelving" <Icon name={icons.arrow_right}/>
    </button>
  }
  <ul class="errands" aria-label="Books to move">
    for mover in forecast.movers key mover.book.id {
      <li class="language-{hue_of(mover.book.language)}">
        <span>{full_name(mover.book)}</span>
        <small>
          if mover.from == bookcase.basket {
            "basket → shelf {mover.to}"
          } else if mover.from == mover.to {
            "along shelf {mover.to}"
          } else {
            "shelf {mover.from} → {mover.to}"
          }
        </small>
      </li>
    }
  </ul>
}
