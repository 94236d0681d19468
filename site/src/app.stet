import ./clue_list { ClueList }
import ./game
import ./play { Play }
import ./raffle { Raffle, draw_raffle }

task draw_the_raffle { game.begin(draw_raffle(1, :steady)) }

view Page() {
  <div class="page" on.keydown={if game.current is not none { play.write_by_key(event) }}>
    <h1>"One Family’s Winning Tickets"</h1>
    if game.current is some(raffle) { <Table raffle={raffle}/> }
  </div>
}

view Table(raffle: Raffle) {
  <main>
    <Play raffle={raffle}/>
    <ClueList
      raffle={raffle}
      grid={game.grid}
      chosen={[game.pencil.ticket]}
      on.choose={
        game.choose(value)
        game.focus_pencil()
      }
    />
  </main>
}
