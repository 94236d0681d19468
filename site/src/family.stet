// The family lined up under the bunting, each holding a ticket that fills in with the grid.
import ./arithmetic { Digit }
import ./clue { Ticket }
import ./portrait { Head }
import ./raffle { Raffle }
import ./wording

const spacing = 58

pub view Family(raffle: Raffle, grid: [Digit?], chosen: [Ticket], is_cheering: Bool) {
  line = raffle.puzzle.crossword.layout.tickets().sorted_by(ticket => Int(raffle.relative(ticket)))

  <svg
    class="family"
    class.cheering={is_cheering}
    viewBox="0 -8 {line.size * spacing + 6} 112"
    role="img"
    aria-label="The {raffle.surname}, holding up their tickets"
  >
    for at, ticket in line key at {
      <g transform="translate({at * spacing} 0)" style.--turn="{at}">
        <Figure raffle={raffle} grid={grid} ticket={ticket} is_chosen={chosen.has(ticket)}/>
      </g>
    }
  </svg>
}

view Figure(raffle: Raffle, grid: [Digit?], ticket: Ticket, is_chosen: Bool) {
  crossword = raffle.puzzle.crossword
  relative = raffle.relative(ticket)
  looks = portrait.looks_of(relative)
  shoulders = 43 + looks.drop

  <g class="figure paper-{ticket % 4}" class.chosen={is_chosen}>
    <path d="M9 91V{shoulders + 19}q0-19 23-19t23 19V91z" fill={looks.clothes}/>
    <g class="head">
      <g transform="translate(0 {looks.drop})">
        <Head relative={relative} mood={portrait.mood_for(crossword.standing(grid, ticket))}/>
      </g>
    </g>
    <g class="held">
      <path class="stub" d="M10 65h44v7a3 3 0 0 0 0 6v7h-44v-7a3 3 0 0 0 0-6z"/>
      <text class="serial" x="32" y="79.5">
        {wording.so_far(grid, crossword.layout.entries[ticket])}
      </text>
      <circle cx="12" cy="84" r="4" fill={looks.skin}/>
      <circle cx="52" cy="84" r="4" fill={looks.skin}/>
    </g>
    <text class="name" x="32" y="102">{relative.title}</text>
  </g>
}

const flags = 60
const flags_to_a_swag = 10

// It's drawn wider than any window, and the ends are cut off.
pub view Bunting() {
  <svg
    class="bunting"
    viewBox="0 0 {flags * 44} 44"
    preserveAspectRatio="xMidYMin slice"
    aria-hidden="true"
  >
    for flag in 0..flags {
      (left, right) = (sag(flag), sag(flag + 1))
      <g transform="translate({flag * 44} 0)">
        <path
          class="flag flag-{flag % 5}"
          d="M5 {left}L39 {right}L22 {(left + right) / 2.0 + 27.0}z"
        />
        <path class="string" d="M0 {left}L44 {right}"/>
      </g>
    }
  </svg>
}

// How far the string hangs down at the start of this flag.
fn sag(flag: Int) -> F64 {
  along = F64(flag % flags_to_a_swag) / F64(flags_to_a_swag)
  56.0 * along * (1.0 - along)
}
