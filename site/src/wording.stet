// How books and places are named on the page.
import unicode
import ./bookcase { basket }
import ./books { Book, Shelf }
import ./directions { Directions, Gap }
import ./entry { centimeters }
import ./evening { Refusal }

// What a book files under: its author's surname, or its title if it has no author.
pub fn heading(book: Book) -> Text {
  if book.author.is_empty() { book.title } else { book.author.cut(',').0 }
}

pub fn full_name(book: Book) -> Text {
  if book.author.is_empty() { book.title } else { "{book.title} ({heading(book)})" }
}

pub fn shortened(text: Str, letters: Int) -> Text {
  if unicode.grapheme_count(text) <= letters { return text }
  "{unicode.first_graphemes(text, letters - 1).trim()}…"
}

pub fn room_left(shelf: Shelf) -> Text {
  room = shelf.room()
  if room == 0 { return "full" }
  "{centimeters(room.abs())} cm {if room > 0 { "free" } else { "too much" }}"
}

pub fn add_to(place: Size) -> Text {
  if place == basket { "Add books to the basket" } else { "Add books to shelf {place}" }
}

pub fn at_place(place: Size) -> Text {
  if place == basket { "in the basket" } else { "on shelf {place}" }
}

// The name of a book in a move. If the move names a copy of it too, this says which is meant.
pub fn told_apart(book: Book, directions: Directions) -> Text {
  name = full_name(book)
  if directions.named().count(other => full_name(other) == name) == 1 { return name }

  which = if book == directions.book {
    "the one to take"
  } else if directions.from.left == book {
    "left of the one to take"
  } else if directions.from.right == book {
    "right of the one to take"
  } else if directions.to.left == book {
    "left of where it goes"
  } else {
    "right of where it goes"
  }

  "{name}, {centimeters(book.thickness)} cm, {which}"
}

pub fn take_from(place: Size) -> Text {
  if place == basket { "Take it out of the basket" } else { "Take it from shelf {place}" }
}

pub fn put_in(directions: Directions) -> Text {
  place = directions.to.spot.place
  if place == basket { return "Put it in the basket" }
  if place == directions.from.spot.place { return "Put it back on shelf {place}" }
  "Put it on shelf {place}"
}

pub fn cant_wait(refusal: Refusal, directions: Directions) -> Text {
  reason = match refusal {
    :blocked(:moves_again) => "this book has to move again"
    :blocked(:frees_room) => "another book needs the room {at_place(directions.from.spot.place)}"
    :outdated_plan => "the plan is out of date"
  }

  "This move can't wait: {reason}."
}

// The count tells copies of one title apart.
pub fn position(gap: Gap) -> Text {
  match (gap.left, gap.right) {
    (some(left), some(right)) => {
      "{ordinal(gap.spot.index + 1)} from the left, between {full_name(left)} and {full_name(right)}."
    }
    (none, some(right)) => "At the far left, before {full_name(right)}."
    (some(left), none) => "Last in the row, after {full_name(left)}."
    (none, none) => "On its own, as the only book there."
  }
}

fn ordinal(number: Int) -> Text {
  ending = match number % 10 {
    _ if number % 100 is 11..=13 => "th"
    1 => "st"
    2 => "nd"
    3 => "rd"
    else => "th"
  }

  "{number}{ending}"
}

expect [1, 2, 3, 4, 11, 12, 13, 21, 112].map(ordinal).join(" ")
  == "1st 2nd 3rd 4th 11th 12th 13th 21st 112th"
