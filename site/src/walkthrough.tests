// The example under "Reshelving a library" in README.md, word for word.
import test_tabs { css, open_tab }
import ./pages { tap, tap_each, told }

with test_tabs

const pasted = """
  Shelf 5 cm
  Ботев, Христо | Стихотворения | Bulgarian | 2
  Austen, Jane | Emma | English | 3

  Shelf 7 cm
  Вазов, Иван | Под игото | Bulgarian | 3
  Woolf, Virginia | Orlando | English | 2
  Orwell, George | Animal Farm | English | 2
  """

const moves: List<Str> = [
  "Под игото | Take it from shelf 2 | At the far left, before Orlando (Woolf). | Put it in the basket | It waits there to make room, and will move again.",
  "Emma | Take it from shelf 1 | Last in the row, after Стихотворения (Ботев). | Put it on shelf 2 | At the far left, before Orlando (Woolf).",
  "Под игото | Take it out of the basket | Put it on shelf 1 | Last in the row, after Стихотворения (Ботев).",
  "Animal Farm | Take it from shelf 2 | Last in the row, after Orlando (Woolf). | Put it back on shelf 2 | 2nd from the left, between Emma (Austen) and Orlando (Woolf).",
]

test "a newcomer who pastes the README's list gets the README's moves" {
  tab = open_tab("/")
  tap_each(tab, ["Shelves", "Edit as a list"])
  tab.type("List of books", pasted)
  tap_each(tab, ["Use this list", "Tonight"])
  expect tab.is_visible("2 of 5 books can stay put") and tab.count(css(".flag")) == 3

  tap(tab, "Start reshelving")
  for move in moves {
    expect told(tab).join(" | ") == move
    tap(tab, "Done")
  }

  expect tab.is_visible("Every book is in its place")
  tap(tab, "Close up")
  expect tab.is_visible("Everything is in order")
}
