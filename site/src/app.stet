import widgets/tooltips
import ./session
import ./views/bench { Bench }
import ./views/materials { Shading }
import ./views/tray { Tray }
import ./views/worktable { Worktable }

view Page() {
  <div class="dark gallery" data-stone={session.exhibit.name}>
    <Shading/>
    <header><h1>"The Parade on the Seal"</h1></header>
    <main class="workroom">
      <div class="supplies"><Bench/><Tray/></div>
      <Worktable/>
    </main>
    <tooltips.Tooltips/>
  </div>
}
