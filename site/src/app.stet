import widgets/dialog
import widgets/toasts
import widgets/tooltips
import ./session
import ./views/bench { Bench }
import ./views/finale { Finale }
import ./views/materials { Shading }
import ./views/notebook { Notebook }
import ./views/tray { Tray }
import ./views/worktable { Worktable }

view Page() {
  <div class="dark gallery" data-stone={session.exhibit.name}>
    <Shading/>
    <header><h1>"The Parade on the Seal"</h1></header>
    if session.current.is_over() {
      <Finale key={session.label}/>
    } else {
      <Workroom key={session.label}/>
    }
    <dialog.ConfirmDialog/>
    <toasts.ToastList/>
    <tooltips.Tooltips/>
  </div>
}

view Workroom() {
  <main class="workroom">
    <div class="supplies"><Bench/><Tray/></div>
    <Worktable/>
    <Notebook/>
  </main>
}
