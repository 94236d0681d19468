// What's shown once the grid is solved.
import icons { Icon }
import ./address
import ./game
import ./portrait { Cameo }
import ./puzzle { Grade }
import ./raffle { Raffle }
import ./wording

pub view Congratulations(raffle: Raffle) {
  grade = raffle.puzzle.grade

  <div class="congratulations">
    <h2 role="status">"Every ticket found!"</h2>
    <p>"The {raffle.surname} are going to need a wheelbarrow."</p>
    <div class="row">
      <button class="primary" on.click={address.open_another(grade)}>
        <Icon name={icons.dices}/> "Play another"
      </button>
      if Grade.all.get(Int(grade) + 1) is some(harder) {
        <button on.click={address.open_another(harder)}>
          "Try a {harder.title.lower_ascii()} one"
        </button>
      }
    </div>
  </div>
}

// The numbers are called from the lowest up.
pub view Prizes(raffle: Raffle) {
  layout = raffle.puzzle.crossword.layout
  numbers = raffle.puzzle.crossword.numbers_in(game.grid)

  <h2>"And the winners are…"</h2>
  <ol class="prizes">
    for at, ticket in layout.tickets().sorted_by(ticket => numbers[ticket] else 0) key ticket {
      <li style.--turn="{at}">
        <span class="serial paper-{ticket % 4}">
          {wording.so_far(game.grid, layout.entries[ticket])}
        </span>
        <Cameo relative={raffle.relative(ticket)} mood={:glad}/>
        <span class="prize">
          <strong>{raffle.relative(ticket).title}</strong> " wins {raffle.winners[ticket].prize}"
        </span>
      </li>
    }
  </ol>
}

// A shower of tickets. Stepping by a prime scatters them well enough without random numbers.
pub view Confetti() {
  <svg
    class="confetti"
    viewBox="0 0 1000 700"
    preserveAspectRatio="xMidYMin slice"
    aria-hidden="true"
  >
    for piece in 0..70 {
      <g transform="translate({piece * 379 % 1000} -30)">
        <path
          class="paper-{piece % 4}"
          d="M0 0h22v4a2 2 0 0 0 0 4v4h-22v-4a2 2 0 0 0 0-4z"
          style.--delay="{piece * 613 % 1800}ms"
          style.--spin="{piece * 277 % 1080 - 540}deg"
        />
      </g>
    }
  </svg>
}
