// The page's state, which is saved in the browser and is the same in every tab.
import storage
import extra/undo
import widgets/toasts
import ./books { Width }
import ./clicks
import ./evening { Evening, Refusal }
import ./example
import ./library { Library }
import ./prospect { Prospect }

// The steps for Undo and Redo. They're forgotten whenever the library changes by any other way than
// an edit here, so that Undo can't wipe out an evening's work or another tab's.
var history = undo.History<Library>.new(max_steps: 100)

// A dialog closes when this goes up, since what it was opened on may have gone.
pub var outside_changes = 0

// Why Later just did nothing. It's about the move that's showing, so any change clears it.
pub var refusal: Refusal? = none

// `:unsent` outlasts a browser that's killed, which would otherwise forget her last few moves.
// Until something is saved there, the page goes by what its older versions left in `:local`.
live older_store = storage.slot("evening", Evening { library: example.library() })

live store =
  storage.slot("evening", @older_store.value, area: :unsent, on.outside_change: forget_edits())

pub live walk = @store.value.walk()
pub live library = if @walk is none { @store.value.record() } else { @store.value.library }
pub live is_paused = @walk is none and @store.value.is_paused()
pub live is_stopping = @store.value.emptying is not none
pub live can_undo_correction = @store.value.can_undo_correction()
pub live moves_before = @store.value.moves_before()
pub live tally = @store.value.tally()
pub live former_books = @store.value.former_books()
pub live has_lost_track = @store.value.has_lost_track()

live way_on = if @is_paused { @store.value.way_on() } else { none }
pub live prospect = Prospect.of(@library, way_on: @way_on)

pub live is_unreadable =
  @store.is_unreadable or (@store.found is none and @older_store.is_unreadable)

pub live can_undo = @history.can_undo()
pub live can_redo = @history.can_redo()

// An outdated evening may show up on loading, or after Carry on, Resume or Undo correction.
task mend_outdated_plan {
  run while @walk is some(walking) and walking.needs_mending()

  change(evening => evening.mend_outdated_plan())
}

fn forget_edits() {
  @history.clear()
  @outside_changes += 1
  @refusal = none
}

// A change is dropped if another tab got in first, since it was meant for what this one showed.
fn change(make_change: fn(edit Evening)) -> ignorable Bool {
  @refusal = none
  seen = copy @store.value
  var next = copy seen
  make_change(edit next)
  @store.change(saved => {
    if saved != seen { return false }
    saved = copy next
    true
  })
}

// Returns false if the edit was dropped, which she has then been told.
pub fn edit_library(make_change: fn(edit Library)) -> ignorable Bool {
  var edited = copy @library
  @history.change(edit edited, it => make_change(edit it))
  keep(edited)
}

pub fn undo_edit() {
  var undone = copy @library
  if @history.undo(edit undone) { keep(undone) }
}

pub fn redo_edit() {
  var redone = copy @library
  if @history.redo(edit redone) { keep(redone) }
}

fn keep(edited: Library) -> ignorable Bool {
  if change(evening => evening.revise(edited)) { return true }
  say_it_was_dropped()
  false
}

fn say_it_was_dropped() {
  toasts.show(
    "That change wasn't saved, because another tab changed the library first.",
    kind: :error,
  )
}

pub type Button = start | done | back | stop | pause | resume | later

// These buttons and their keys share one wait, so that no slip skips a move. Nobody moves a book in
// that time.
action settle() {
  restart if running

  await clicks.settle()
}

pub fn press(button: Button) {
  if settle.running { return }
  match button {
    :start => begin()
    :done if @walk is some(walking) and walking.is_over() => close_up()
    :done => change(evening => evening.advance())
    :stop if @is_paused => correct(evening => evening.stop_without_plan())
    :stop if @walk is none => change(evening => evening.stop_without_plan())
    :stop => change(evening => evening.stop_early())
    :back if @can_undo_correction => correct(evening => evening.go_back())
    :back => change(evening => evening.go_back())
    :pause => correct(evening => evening.pause())
    :resume => resume()
    :later => correct(evening => evening.put_off() catch why { @refusal = why })
  }

  settle()
}

pub fn not_there(id: Int) { answer(evening => evening.not_there(id)) }

pub fn wont_go_in(room: Width) { answer(evening => evening.wont_go_in(room)) }

// An answer closes its dialog, and a second tap mustn't land on Done.
fn answer(make_change: fn(edit Evening)) {
  if not correct(make_change) { say_it_was_dropped() }
  settle()
}

// Undo could otherwise bring back the books as they stood before some of her moves.
fn correct(make_change: fn(edit Evening)) -> ignorable Bool {
  @history.clear()
  change(make_change)
}

// With no plan she stays paused, and can still undo her edits.
fn resume() {
  change(evening => evening.resume())
  if not @is_paused { @history.clear() }
}

fn begin() {
  :ready(forecast) = copy @prospect else return
  change(evening => evening.begin(forecast.plan))
}

fn close_up() {
  change(evening => evening.close())
  @history.clear()
}
