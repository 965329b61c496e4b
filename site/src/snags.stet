// The guide's controls for when its directions aren't true any more, or can't be followed just now.
import icons { Icon }
import widgets/dialog
import ./bookcase { basket }
import ./clicks
import ./desk
import ./directions { Directions }
import ./entry { centimeters }
import ./scene { hue_of }
import ./wording { full_name }

type Snag = not_there | wont_go_in

// `next` is none at the ending.
pub view Snags(next: Directions?, offers_later: Bool) {
  var asking: Snag? = none

  task close_when_stale {
    restart on desk.outside_changes

    @asking = none
  }

  <div class="snags">
    <button class="small" on.click={desk.press(:pause)}><Icon name={icons.pause}/>"Pause"</button>
    if next is some(directions) {
      <button class="small" on.click={@asking = :not_there}>"Not there"</button>
      if offers_later {
        <button class="small" on.click={desk.press(:later)}>"Later"</button>
      }
      if directions.needs_room() {
        <button class="small" on.click={@asking = :wont_go_in}>"It won't go in"</button>
      }
    }
  </div>
  if desk.refusal is some(refusal) and next is some(directions) {
    <p class="alert warning" role="alert">{wording.cant_wait(refusal, directions)}</p>
  }
  if @asking is some(snag) and next is some(directions) {
    <dialog.AlertDialog aria-labelledby="snag-title" on.close={@asking = none}>
      match snag {
        :not_there => <NotThere directions={directions} on.close={@asking = none}/>
        :wont_go_in => <WontGoIn directions={directions} on.close={@asking = none}/>
      }
    </dialog.AlertDialog>
  }
}

view NotThere(directions: Directions, on.close) {
  fn pick(id: Int) {
    desk.not_there(id)
    on.close()
  }

  <form>
    <h2 id="snag-title">"Which book isn't there?"</h2>
    <p class="muted">"It will be marked as out. If you've picked a book up, put it back first."</p>
    for book in directions.named() {
      // The second half of a double tap on "Not there" isn't an answer.
      <button
        type="button"
        class="choice language-{hue_of(book.language)}"
        on.click={if clicks.is_first(event) { pick(book.id) }}
      >
        {wording.told_apart(book, directions)}
      </button>
    }
    <footer><button type="button" autofocus on.click={on.close()}>"Close"</button></footer>
  </form>
}

view WontGoIn(directions: Directions, on.close) {
  var typed = ""
  var is_refused = false

  fn submit() {
    if entry.read_width(@typed) is some(room) and room < directions.book.thickness {
      desk.wont_go_in(room)
      on.close()
    } else {
      @is_refused = true
    }
  }

  <form on.submit={submit()}>
    <h2 id="snag-title">"Put the book back"</h2>
    <p>
      "{full_name(directions.book)} was {wording.at_place(directions.from.spot.place)}. "
      if directions.from.spot.place != basket { {wording.position(directions.from)} }
    </p>
    <label>
      "How much room is really left {wording.at_place(directions.to.spot.place)}, in cm?"
      <input autofocus inputmode="decimal" value={edit @typed}/>
    </label>
    if @is_refused {
      <p class="alert danger" role="alert">
        "Enter a number under the book's thickness, which is {centimeters(directions.book.thickness)} cm."
      </p>
    }
    <footer>
      <button type="button" on.click={on.close()}>"Close"</button>
      <button class="primary">"Save"</button>
    </footer>
  </form>
}
