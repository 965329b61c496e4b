import ./filing { Language }
import ./helpers { bookcase_of, jumbled, planned }

type Step = advance | go_back | stop_early | close | begin

fn take_step(edit evening: Evening, step: Step) {
  match step {
    :advance => evening.advance()
    :go_back => evening.go_back()
    :stop_early => evening.stop_early()
    :close => evening.close()
    :begin => evening.begin(planned(evening.library.bookcase() else panic("a shelf is overfilled")))
  }
}

// Each place's books, by their ids.
fn shown(evening: Evening) -> List<List<Int>> {
  places = evening.walk()?.now().places else evening.library.places()
  places.map(place => place.books.map(book => book.id))
}

test "whatever she presses, at most one book moves at a time" (seed: u8, steps: List<Step>) {
  languages: List<Language> = [Language { id: 0, name: "English", alphabet: "" }]
  shelves = jumbled(seed, 2, 0, 60, 3).shelves()
  var evening = Evening { library: Library { languages, shelves, basket: 60 } }
  take_step(edit evening, :begin)
  for step in steps {
    before = shown(evening)
    take_step(edit evening, step)
    after = shown(evening)
    expect (evening.walk() is none) == (evening.tidying is none)
    expect any moved in 0..40 { without(before, moved) == without(after, moved) }
    if step is :stop_early | :close | :begin { expect after == before }
  }
}

fn without(places: [List<Int>], id: Int) -> List<List<Int>> {
  places.map(ids => ids.filter(other => other != id))
}

test "the library can't be replaced while there are books in the basket" {
  languages: List<Language> = [Language { id: 0, name: "English", alphabet: "abcd" }]
  shelves = bookcase_of(2, [(4, "a2 c2"), (4, "b2 d2")]).shelves()
  var evening = Evening { library: Library { languages, shelves, basket: 2 } }
  for step in [Step.begin, :advance] { take_step(edit evening, step) }

  emptied = Library { languages, shelves: [], basket: 2 }
  evening.revise(emptied)
  expect shown(evening) == [[2], [0, 1], [3]]

  for step in [Step.go_back, :go_back] { take_step(edit evening, step) }
  evening.revise(emptied)
  expect evening == Evening { library: emptied }
}
