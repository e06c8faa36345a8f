import widgets/dialog
import widgets/tabs
import widgets/toasts
import widgets/tooltips
import ./hand
import ./rules/collection
import ./rules/game
import ./rules/seal
import ./session
import ./steady
import ./views/bench { Bench }
import ./views/finale { Finale }
import ./views/masthead { Masthead }
import ./views/materials { Shading }
import ./views/notebook { Notebook }
import ./views/placard { Placard }
import ./views/tray { Tray }
import ./views/undo
import ./views/worktable { Worktable }

// Every move that's saved goes through one function, and no handler gives up without asking.
claim never uses collection.Collection.play except [session.play]
claim never uses Storage.set except [session.play]
claim before session.play(move) { move != :give_up or dialog.confirm returned true }

// Nothing peeks at the parade by playing on a copy, and only the Hint button asks for a hint.
claim never uses game.Game.play except [session.play, hand.with_drop]
claim never uses seal.Seal.press except [game.Game.play, collection.Label.new_game]
claim never uses game.Game.hint except [game.Game.play, notebook.ask_for_hint]

view Page() {
  <div
    class="dark gallery"
    data-stone={session.exhibit.name}
    // The page stays long enough for the scroll that keeps Undo under the finger (steady.stet).
    style.min-height="calc(100dvh + {steady.room.scroll}px)"
    on.keydown={undo.hear(event)}
  >
    <Shading/>
    <Masthead/>
    <tabs.Panel id="exhibits" class="exhibit">
      if session.current.is_over() {
        <Finale key={session.label}/>
      } else {
        <Workroom key={session.label}/>
      }
    </tabs.Panel>
    <dialog.ConfirmDialog/>
    <toasts.ToastList/>
    <tooltips.Tooltips/>
  </div>
}

view Workroom() {
  <main class="workroom">
    <div class="label"><Placard/></div>
    <div class="supplies"><Bench/><Tray/></div>
    // This padding keeps Undo under the finger where scrolling can't (steady.stet).
    <div class="table" style.padding-top="{steady.room.padding}px"><Worktable/></div>
    <div class="notes"><Notebook/></div>
  </main>
}
