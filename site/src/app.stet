import ./clue_list { ClueList }
import ./family { Bunting, Family }
import ./game
import ./play { Play }
import ./raffle { Raffle, draw_raffle }

task draw_the_raffle { game.begin(draw_raffle(1, :steady)) }

view Page() {
  <div class="page" on.keydown={if game.current is not none { play.write_by_key(event) }}>
    <Bunting/>
    <Masthead/>
    if game.current is some(raffle) { <Table raffle={raffle}/> }
  </div>
}

view Masthead() {
  <header class="masthead">
    <hgroup>
      <h1>"One Family’s " <em>"Winning Tickets"</em></h1>
      if game.current is some(raffle) {
        <p>
          "The {raffle.surname} have won every prize at the village raffle, and their numbers "
          "interlock like a crossword. Can you work out who held which?"
        </p>
      }
    </hgroup>
    if game.current is some(raffle) {
      <Family
        raffle={raffle}
        grid={game.grid}
        chosen={[game.pencil.ticket]}
        is_cheering={game.is_won}
      />
    }
  </header>
}

view Table(raffle: Raffle) {
  <main>
    <Play raffle={raffle}/>
    <ClueList
      raffle={raffle}
      grid={game.grid}
      chosen={[game.pencil.ticket]}
      on.choose={
        game.choose(value)
        game.focus_pencil()
      }
    />
  </main>
}
