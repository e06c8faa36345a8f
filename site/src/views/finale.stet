// What's shown once a game is over.
import ../rules/exhibits { Exhibit }
import ../session
import ./goals { Goals }
import ./materials { FlatStrip }
import ./procession { Procession }

pub view Finale() {
  live parade = if session.current.outcome is :won(answer) {
    answer
  } else {
    session.current.seal.parade
  }

  // The button that was pressed has gone, and on a phone it was far down the page.
  task come_into_view {
    await next_draw()
    Window.focus("finale")
  }

  <main id="finale" tabindex="-1">
    <Procession parade={@parade}/>
    <div class="verdict">
      if session.current.outcome == :given_up {
        <h2>"This was the parade"</h2>
      } else {
        <h2>"The parade walks again"</h2>
        <p id="summary" class="aside">
          "You read all {@parade.size} figures with {session.current.seal.clay_used()} clay."
        </p>
      }
      <div id="whole-parade"><FlatStrip figures={@parade}/></div>
      <Goals/>
      <WhereNext/>
    </div>
  </main>
}

view WhereNext() {
  <div class="onward">
    <button on.click={session.open_new_carving()}>"New carving of this seal"</button>
    if Exhibit.all.get(Int(session.exhibit) + 1) is some(next) {
      <button class="primary" on.click={session.open_exhibit(next)}>"Next: {next.title}"</button>
    }
  </div>
}
