import site
import widgets/shortcuts { Command }
import widgets/toasts
import ./desk
import ./evening { Walk }
import ./guide { Guide }
import ./preparing { Preparing }
import ./scene { Scene }

// There are no accounts, so without this a draft would go when its tab is closed.
const config = site.Config { keep_visitors_drafts: true }

const commands: List<Command<desk.Button>> = [
  Command { id: :done, label: "Done", keys: "right" },
  Command { id: :back, label: "Back", keys: "left" },
]

view Page() {
  var listener = shortcuts.Listener()

  <main
    id="beach"
    class="beach"
    class.walking={desk.walk is not none or desk.is_paused}
    on.keydown={
      if desk.walk is none or event.repeat { return }
      if @listener.press(event, commands) is some(button) { desk.press(button) }
    }
  >
    <header>
      <h1>"Beach Library"</h1>
      <p>"The evening reshelving guide"</p>
    </header>
    match desk.walk {
      some(walk) => <Reshelving walk={walk}/>
      none => <Preparing/>
    }
    <toasts.ToastList/>
  </main>
}

view Reshelving(walk: Walk) {
  live carried = walk.route.carried().map(book => book.id)

  <div class="view">
    <Scene
      places={walk.now().places}
      flagged={Set.of(@carried[walk.done..])}
      next={walk.route.directions(walk.done)}
      on_top={@carried[..min(walk.done + 1, @carried.size)]}
    />
  </div>
  <section class="panel"><Guide walk={walk}/></section>
}
