// What she has typed in a dialog, and not yet saved, outlasts an accident.
import test_tabs { BrowserTab, css, open_tab, role }
import ./pages { drawn, edit_unheard, open_small, tap, tap_each }

with test_tabs

const typed = "Shelf 8\n|C|English|1\n|B|English|3"

fn open_list(tab: BrowserTab) {
  tab.click(role(:tab, "Shelves"))
  tap(tab, "Edit as a list")
}

fn type_list() -> BrowserTab {
  tab = open_small(5, "10: a1")
  open_list(tab)
  tab.type("List of books", typed)
  tab
}

test "a half-typed list is still there after a reload" {
  tab = type_list()
  tab.reload()
  open_list(tab)
  expect tab.value("List of books") == typed
}

type Accident = escape | close_button | reload | closed_tab | edit_elsewhere | beaten_to_it

// Returns the tab that she's left with.
fn befall(tab: BrowserTab, accident: Accident) -> BrowserTab {
  match accident {
    :escape => tab.press_in("Close", "escape")
    :close_button => tab.click("Close")
    :reload => tab.reload()
    :closed_tab => {
      tab.close()
      return open_tab("/")
    }
    :edit_elsewhere => {
      other = open_tab("/")
      tap_each(other, ["Shelves", "Add a shelf"])
    }
    :beaten_to_it => {
      edit_unheard(tab)
      tap(tab, "Use this list")
    }
  }

  tab
}

test "however the dialog goes away, the list that she typed can still be used" {
  set_time_limit(120s)
  accident = each(Accident.all)
  tab = befall(type_list(), accident)
  expect not tab.is_visible("List of books") and drawn(tab) == "|A|"

  // A list that was begun from other shelves than today's isn't put back unasked.
  open_list(tab)
  if accident is :edit_elsewhere {
    expect tab.value("List of books") == "Shelf 10 cm\n | A | English | 1\n\nShelf 10 cm"
    tap(tab, "Continue here")
  }

  tap(tab, "Use this list")
  expect drawn(tab) == "|CB|"
}

test "a list that has been used or discarded doesn't come back" {
  set_time_limit(120s)
  tab = type_list()
  is_used = each(true, false)
  if not is_used { tap_each(tab, ["Close", "Edit as a list", "Discard"]) }

  tap(tab, if is_used { "Use this list" } else { "Close" })
  tab.reload()
  open_list(tab)
  expect not tab.is_visible("Discard") and not tab.is_visible("Continue here")
  expect tab.value("List of books")
    == if is_used {
      "Shelf 8 cm\n | C | English | 1\n | B | English | 3"
    } else {
      "Shelf 10 cm\n | A | English | 1"
    }
}
