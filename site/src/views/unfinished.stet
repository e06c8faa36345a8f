// The way back to the open seal's other unfinished games, which a friend's link can leave behind.
import ../session

pub view Unfinished() {
  live others = session.progress.unfinished(session.exhibit).filter(label => label != session.label)

  if not @others.is_empty() {
    <div class="unfinished" role="group" aria-label="Unfinished carvings">
      for label in @others key label.number {
        <button class="small" on.click={session.open(label)}>"Resume no. {label.number}"</button>
      }
    </div>
  }
}
