import site
import widgets/toasts
import ./address
import ./clue_list { ClueList }
import ./family { Bunting, Family }
import ./desk { Desk }
import ./explanation { Walk }
import ./game
import ./help { Help }
import ./notes { Notes }
import ./play { Play }
import ./prizes { Confetti }
import ./raffle { Raffle }
import ./toolbar { Toolbar }
import ./warning { Warning }

const config = site.Config { base: "./" }

live is_ready = game.choice is not none and game.choice == address.asked

live step = if game.step_shown is some(at) {
  game.current.map(raffle => raffle.puzzle.steps[at])
} else {
  none
}

live shown_grid = @step?.after else game.grid
live shown_notes = if @step is none { game.notes } else { Notes {} }
live shown_tickets = @step?.tickets else if game.is_won { [] } else { game.group }

// Most keys are for the player's grid, so they do nothing while something else is in its place.
fn hear(key: KeyEvent) {
  has_grid = @is_ready and @step is none
  if has_grid { play.write_by_key(key) }
  help.run_shortcut(key, has_grid)
}

view Page() {
  <div class.warned={warning.is_shown} on.keydown={hear(event)}>
    <Bunting/>
    <div class="page">
      <Masthead/>
      if address.asked is some(choice) { <Toolbar choice={choice}/> }
      <div class="stage" aria-busy={not @is_ready}>
        if not @is_ready { <p class="drawing" role="status">"Drawing the tickets…"</p> }
        if game.current is some(raffle) { <Table raffle={raffle} key={game.choice}/> }
      </div>
    </div>
    if game.is_won { <Confetti/> }
    <Help/>
    <Warning/>
    <toasts.ToastList/>
  </div>
}

view Masthead() {
  <header class="masthead">
    <hgroup>
      <h1>"One Family’s " <em>"Winning Tickets"</em></h1>
      if game.current is some(raffle) {
        <p>
          "The {raffle.surname} have won every prize at the village raffle, and their numbers "
          "interlock like a crossword. Can you work out every ticket?"
        </p>
      }
    </hgroup>
    if game.current is some(raffle) {
      <Family raffle={raffle} grid={@shown_grid} chosen={@shown_tickets} is_cheering={game.is_won}/>
    }
  </header>
}

view Table(raffle: Raffle) {
  <main inert={not @is_ready}>
    if game.step_shown is some(at) {
      <Walk raffle={raffle} at={at}/>
    } else {
      <Play raffle={raffle}/>
    }
    <ClueList
      raffle={raffle}
      grid={@shown_grid}
      notes={@shown_notes}
      chosen={@shown_tickets}
      on.choose={
        game.choose(value)
        game.focus_pencil()
      }
    />
    <Desk raffle={raffle}/>
  </main>
}
