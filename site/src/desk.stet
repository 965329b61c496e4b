// The page's state, which is saved in the browser and is the same in every tab.
import storage
import ./evening { Evening }
import ./example
import ./prospect { Prospect }

live store = storage.slot("evening", Evening { library: example.library() })

pub live library = @store.value.library
pub live walk = @store.value.walk()
pub live prospect = Prospect.of(@library)

// A change is dropped if another tab got in first, since it was meant for what this one showed.
fn change(make_change: fn(edit Evening)) {
  seen = copy @store.value
  var next = copy seen
  make_change(edit next)
  @store.change(saved => if saved == seen { saved = copy next })
}

pub type Button = start | done | back | stop

// Nobody moves a book in a third of a second, so a double tap counts once and doesn't skip a move.
pub action press(button: Button) {
  skip if running

  match button {
    :start => begin()
    :done if @walk is some(walking) and walking.is_over() => change(evening => evening.close())
    :done => change(evening => evening.advance())
    :stop => change(evening => evening.stop_early())
    :back => change(evening => evening.go_back())
  }

  await sleep(350ms)
}

fn begin() {
  :ready(forecast) = copy @prospect else return
  change(evening => evening.begin(forecast.plan))
}
