// The clues, each printed on a raffle ticket.
import icons { Icon }
import ./arithmetic { Digit }
import ./clue { Ticket }
import ./layout { Direction }
import ./listing
import ./notes { Notes }
import ./portrait { Cameo }
import ./raffle { Raffle }
import ./wording

pub view ClueList(
  raffle: Raffle,
  grid: [Digit?],
  notes: Notes,
  chosen: [Ticket],
  on.choose: Ticket,
) {
  layout = raffle.puzzle.crossword.layout

  <section class="clues" aria-label="Clues">
    for direction in Direction.all {
      <h2>{direction.title}</h2>
      <ul>
        for ticket in layout.tickets() if layout.entries[ticket].direction == direction {
          <li>
            <Stub
              raffle={raffle}
              grid={grid}
              notes={notes}
              ticket={ticket}
              is_chosen={chosen.has(ticket)}
              on.choose={on.choose(ticket)}
            />
          </li>
        }
      </ul>
    }
  </section>
}

view Stub(
  raffle: Raffle,
  grid: [Digit?],
  notes: Notes,
  ticket: Ticket,
  is_chosen: Bool,
  on.choose,
) {
  entry = raffle.puzzle.crossword.layout.entries[ticket]
  standing = raffle.puzzle.crossword.standing(grid, ticket)

  <button
    class="plain ticket paper-{ticket % 4}"
    class.faulty={standing.is_fault()}
    aria-current={if is_chosen { "true" }}
    on.click={on.choose()}
  >
    <b class="label">"{entry.label}"</b>
    <Cameo relative={raffle.relative(ticket)} mood={portrait.mood_for(standing)}/>
    <span class="words">
      <Sentence raffle={raffle} ticket={ticket}/>
      if notes.strikes.has_any(ticket) and entry.squares.any(square => grid[square] is none) {
        left = listing.numbers_left(raffle.puzzle.crossword, grid, notes, ticket)
        " " <span class="left">"{left.size.with_commas()} left"</span>
      }
      if ticket == raffle.puzzle.opening and standing == :unfinished {
        " " <mark>"Start here"</mark>
      }
    </span>
    <span class="serial">{wording.so_far(grid, entry)}</span>
    <span class="stamp">
      if standing == :sound {
        <Icon name={icons.check} role="img" aria-label="This clue is true"/>
      }
      if standing.is_fault() {
        <Icon name={icons.x} role="img" aria-label="This breaks a rule"/>
      }
    </span>
  </button>
}

// As in "Dad's is three times Grandma's 1A."
pub view Sentence(raffle: Raffle, ticket: Ticket) {
  crossword = raffle.puzzle.crossword

  <span class="sentence">
    <strong>{raffle.whose(ticket)}</strong> " is "
    for at, piece in wording.phrase(crossword.clues[ticket]) key at {
      match piece {
        :words(text) => "{text}"
        :ticket(other) => <span class="relative">
          "{raffle.whose(other)} "
          <small>{wording.short_title(crossword.layout.entries[other])}</small>
        </span>
      }
    }
  </span>
}
