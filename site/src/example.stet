// The library that a first visit shows.
import ./filing { Language }
import ./library { Library }
import ./listing
import ./presets { Preset }

const shelves: Str = embed "example.txt"

pub fn library() -> Library {
  var languages = List<Language>()
  for id, preset in [Preset.bulgarian, :russian, :english, :german, :czech] {
    languages.push(Language { id, name: preset.label, alphabet: preset.letters })
  }

  empty = Library { languages, shelves: [], basket: 100 }
  listing.read(shelves, empty) catch _ { panic("the example has a mistake") }
}
