// A double click on a button counts once. Most buttons need no guard for that, since Stet drops a
// second click that lands on another control (stet doc PAGES.unasked). If a second click can still
// do harm, use `is_first`, unless the reason for one of the other two applies. A test in app.tests
// double-clicks the buttons of the main screens, including any that are added there.

// Only the first click of a run counts, however long the run is. So does a press by the keyboard.
pub fn is_first(click: PointerEvent) -> Bool { click.click_count <= 1 }

// For a button that she may click through quickly, as she does Undo. A double click takes one step,
// and each quick click after that takes another.
pub fn is_step(click: PointerEvent) -> Bool { click.click_count != 2 }

// For presses that the browser doesn't count as a run: keys, taps on two different buttons, or two
// clicks from a hand that slipped. An action waits for this after a press, and takes no other while
// it runs. The buttons that share the action share the wait.
pub fn settle() { await sleep(350ms) }
