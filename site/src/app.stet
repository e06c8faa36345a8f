import ./rules/figures { Figure }
import ./views/carvings { Portrait }

view Page() {
  <main class="flow">
    <h1>"The Parade on the Seal"</h1>
    <div class="row" style.background="#e2b183">
      for figure in Figure.all { <div style.width="150px"><Portrait figure={figure}/></div> }
    </div>
  </main>
}
