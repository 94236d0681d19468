// A table of the ways to fill some tickets together.
import ./arithmetic { Number }
import ./clue { Ticket }
import ./layout { Entry, Square }
import ./portrait { Cameo }
import ./raffle { Raffle }

// The digits in the `settled` squares are highlighted. `action` is drawn at the end of each row.
pub view WaysTable(
  raffle: Raffle,
  tickets: [Ticket],
  rows: [List<Number>],
  settled: [Square],
  action: view([Number]),
) {
  entries = raffle.puzzle.crossword.layout.entries

  <div class="ways" tabindex="0" role="group" aria-label="The ways that fit">
    <table>
      <thead>
        <tr>
          for ticket in tickets {
            <th scope="col">
              <Cameo relative={raffle.relative(ticket)}/> {raffle.relative(ticket).title}
            </th>
          }
          <td></td>
        </tr>
      </thead>
      <tbody>
        for at, row in rows key at {
          <tr>
            for column, ticket in tickets key ticket {
              <td class="serial">
                <Digits number={row[column]} entry={entries[ticket]} settled={settled}/>
              </td>
            }
            <td class="action">action(row)</td>
          </tr>
        }
      </tbody>
    </table>
  </div>
}

pub view Digits(number: Number, entry: Entry, settled: [Square]) {
  for at, digit in arithmetic.digits(number) key at {
    if settled.has(entry.squares[at]) { <mark>"{digit}"</mark> } else { "{digit}" }
  }
}
