// What she has typed in a dialog, and not yet saved, outlasts an accident.
import test_tabs { BrowserTab, css, open_tab, role }
import ./pages { drawn, open_small, tap }

with test_tabs

const typed = "Shelf 8\n|C|English|1\n|B|English|3"

fn open_list(tab: BrowserTab) {
  tab.click(role(:tab, "Shelves"))
  tap(tab, "Edit as a list")
}

fn type_list() -> BrowserTab {
  tab = open_small(5, "10: a1")
  open_list(tab)
  tab.type("List of books", typed)
  tab
}

test "a half-typed list is still there after a reload" {
  tab = type_list()
  tab.reload()
  open_list(tab)
  expect tab.value("List of books") == typed
}
