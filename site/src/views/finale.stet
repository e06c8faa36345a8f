// What's shown once a game is over.
import ../rules/exhibits { Exhibit }
import ../session
import ./goals { Goals }
import ./materials { FlatStrip }
import ./procession { Procession }
import ./unfinished { Unfinished }

pub view Finale() {
  parade = session.current.revealed() else return

  <main id="finale" tabindex="-1">
    <Procession parade={parade}/>
    <div class="verdict">
      if session.current.outcome == :given_up {
        <h2>"This was the parade"</h2>
      } else {
        <h2>"The parade walks again"</h2>
        <p id="summary" class="aside">
          "You read all {parade.size} figures with {session.current.seal.clay_used()} clay."
        </p>
      }
      <div id="whole-parade"><FlatStrip figures={parade}/></div>
      <Goals/>
      <WhereNext/>
      <Unfinished/>
    </div>
  </main>
}

view WhereNext() {
  // These appear about where "Roll out the parade" was, so a double click could skip the parade.
  var is_too_soon = true

  task allow_clicks {
    await sleep(1s)
    @is_too_soon = false
  }

  <div class="onward">
    <button disabled={@is_too_soon} on.click={session.open_new_carving()}>
      "New carving of this seal"
    </button>
    if Exhibit.all.get(Int(session.exhibit) + 1) is some(next) {
      <button class="primary" disabled={@is_too_soon} on.click={session.open_exhibit(next)}>
        "Next: {next.title}"
      </button>
    }
  </div>
}
