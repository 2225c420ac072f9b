import icons { Icon }
import ./game
import ./scene/scene { Scene }
import ./tray { Tray }

view Page() {
  <main class="dark">
    <header>
      <hgroup>
        <h1>"The River Under the Street"</h1>
        <h2>{game.place.river} <small>" Street {game.number} · {game.place.city}"</small></h2>
      </hgroup>
    </header>
    <Scene key={game.number}/>
    <div class="workbench">
      <p class="message" role="status">{game.message}</p>
      <Tray/>
      <div class="tools">
        <button
          class="ghost"
          disabled={game.river.is_complete()}
          on.click={if event.click_count < 2 { game.ask_for_help() }}
        >
          <Icon name={icons.wand_sparkles}/>
          if game.hint is none { "Dowse for a hint" } else { "Build it for me" }
        </button>
        <button class="ghost" on.click={game.start_over()}>
          <Icon name={icons.rotate_ccw}/>"Start over"
        </button>
      </div>
    </div>
  </main>
}
