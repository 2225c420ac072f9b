import icons { Icon }
import widgets/shortcuts
import ./crane
import ./ending { Ending }
import ./game
import ./help { Help }
import ./notebook_sheet { NotebookSheet }
import ./presses
import ./rivers_sheet { RiversSheet }
import ./scene/scene { Scene }
import ./tools { Tools }
import ./tray { Tray }

view Page() {
  <main
    class="dark"
    on.keydown={
      if shortcuts.keys_of(event) == "mod+z" {
        event.prevent_default()
        game.undo()
      }
    }
    on.mount={presses.listen()}
    on.keydown.escape={presses.cancel()}
    on.touchmove={if crane.load is not none { event.prevent_default() }}
  >
    <Header/>
    <Scene key={game.number}/>
    <div class="workbench" tabindex="-1">
      if game.river.is_complete() {
        <Ending/>
      } else {
        <p class="message" role="status">{game.message}</p>
        <Tray/>
      }
      <Tools/>
    </div>
    <crane.Load/>
  </main>
}

view Header() {
  var is_notebook_open = false
  var is_rivers_open = false
  var is_help_open = false

  <header>
    <hgroup>
      <h1>"The River Under the Street"</h1>
      <h2>{game.place.river} <small>" Street {game.number} · {game.place.city}"</small></h2>
    </hgroup>
    <div class="menu">
      <button
        class="ghost"
        aria-label="Notebook"
        on.click={
          game.refresh_notebook()
          @is_notebook_open = true
        }
      >
        <Icon name={icons.notebook_pen}/><span class="wide-only">"Notebook"</span>
      </button>
      <button class="ghost" aria-label="Rivers" on.click={@is_rivers_open = true}>
        <Icon name={icons.map}/><span class="wide-only">"Rivers"</span>
      </button>
      <button class="ghost" aria-label="How to play" on.click={@is_help_open = true}>
        <Icon name={icons.life_buoy}/><span class="wide-only">"How to play"</span>
      </button>
    </div>
  </header>
  if @is_notebook_open { <NotebookSheet on.close={@is_notebook_open = false}/> }
  if @is_help_open { <Help on.close={@is_help_open = false}/> }
  if @is_rivers_open { <RiversSheet on.close={@is_rivers_open = false}/> }
}
