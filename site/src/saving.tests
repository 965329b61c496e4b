// The evening is saved at every move, shared between tabs, and not followed if it's damaged.
import test_tabs { css, open_tab }
import ./evening { Evening, Leg }
import ./helpers { move }
import ./pages {
  change_saved, drawn, save_text, saved_evening, saved_text, start_swap, tap, tap_each,
}

with test_tabs

test "her place is kept through a reload, and shared with another tab" {
  tab = start_swap()
  tap(tab, "Done")
  tab.reload()
  expect tab.is_visible("Move 2 of 3") and drawn(tab) == "B|AC|D"

  other = open_tab("/")
  tap(other, "Done")
  expect tab.is_visible("Move 3 of 3")
}

test "saved moves that would overfill the basket aren't followed" {
  tab = start_swap()
  save_text(tab, saved_text(tab).replace(`"basket":20`, `"basket":19`))
  expect tab.is_visible("The basket may be too small")
}

test "a press is dropped if another tab got in first, and this one hasn't heard yet" {
  tab = start_swap()
  change_saved(tab, theirs => theirs.advance(), is_heard: false)
  expect tab.is_visible("Move 1 of 3")

  tap(tab, each("Done", "Back", "Stop early"))
  expect tab.is_visible("Move 2 of 3") and drawn(tab) == "B|AC|D"
}

// A test can't kill the browser. What's in `:unsent` is all that's sure to be left after that.
test "each move is saved where it outlasts a browser that's killed" {
  tab = start_swap()
  tap(tab, "Done")
  expect saved_evening(tab).walk()?.done == 1
}

const moves_lost = "The saved moves can't be followed, so the shelves are shown as they were before you started. If you moved any books, empty the basket and correct the order under Shelves."

test "she's warned if her moves are forgotten while a book is in the basket" {
  tab = start_swap()
  tap(tab, "Done")
  save_text(tab, saved_text(tab).replace(`"done":1`, `"done":9`))
  expect drawn(tab) == "|AC|BD"
  expect tab.texts(css(".sheet .alert")) == [moves_lost]

  tap_each(tab, ["Shelves", "Add a shelf", "Tonight"])
  expect not tab.is_visible(css(".sheet .alert"))
}

type Damage = nothing | count | move | order | basket | routine | no_plan

fn damage(edit evening: Evening, kind: Damage) {
  astray = Leg { moves: [move((7, 0), (1, 0))] }
  match kind {
    :nothing => {}
    :count => evening.tidying = evening.tidying.map(leg => Leg { ..leg, done: 4 })
    :move => evening.tidying = astray
    :order => for edit language in evening.library.languages { language.alphabet = "d c b a" }
    :basket => evening.library.basket = 19
    :routine => evening.emptying = astray
    :no_plan => (evening.tidying, evening.emptying) = (none, evening.tidying)
  }
}

test "an evening that was begun is either carried on, or she's told that it can't be" {
  set_time_limit(120s)
  tab = start_swap()
  tap(tab, "Done")
  kind = each(Damage.all)
  change_saved(tab, evening => damage(edit evening, kind))
  expect tab.is_visible("Move 2 of 3") == (kind is :nothing)
  expect tab.is_visible(moves_lost) == (kind is not :nothing)
}
