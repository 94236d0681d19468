// The player's grid, with the keys that write in it.
import icons { Icon }
import ./arithmetic { Digit }
import ./board { Board }
import ./clue_list { Sentence }
import ./game
import ./prizes { Congratulations }
import ./raffle { Raffle }
import ./shading
import ./wording

pub view Play(raffle: Raffle) {
  crossword = raffle.puzzle.crossword

  <section class="play" aria-label="Your grid" on.keydown={move_by_key(event)}>
    <Board
      aria-label="The grid. The arrow keys move, and digits write."
      class.solved={game.is_won}
      layout={crossword.layout}
      cells={shading.in_play(crossword, game.pad, game.pencil, game.group, game.hint)}
      on.pick={
        game.click(value)
        game.focus_pencil()
      }
      on.keydown={
        if event.key != "Enter" { return }
        game.next_ticket(if event.shift { -1 } else { 1 })
        game.focus_pencil()
      }
    />
    if game.is_won {
      <Congratulations raffle={raffle}/>
    } else {
      <ClueBar raffle={raffle}/>
      <Keypad/>
    }
    <Tools/>
  </section>
}

fn move_by_key(key: KeyEvent) {
  if key.ctrl or key.alt or key.meta { return }
  match key.key {
    "ArrowLeft" => game.move(:across, -1)
    "ArrowRight" => game.move(:across, 1)
    "ArrowUp" => game.move(:down, -1)
    "ArrowDown" => game.move(:down, 1)
    else => return
  }

  key.prevent_default()
  game.focus_pencil()
}

// These keys work wherever the focus is, and bring it to the grid so that the arrows work next.
// A solved grid ignores them, so that a stray key can't spoil it.
pub fn write_by_key(key: KeyEvent) {
  if game.is_won or key.in_text_field or key.ctrl or key.alt or key.meta { return }
  match key.key {
    "Backspace" => game.backspace()
    "Delete" => game.rub_out()
    else => game.press(Digit.of(key.key.parse_digits(10) else return) else return)
  }

  key.prevent_default()
  game.focus_pencil()
}

view ClueBar(raffle: Raffle) {
  ticket = game.pencil.ticket
  crossword = raffle.puzzle.crossword

  <div class="clue-bar">
    <button class="ghost icon" aria-label="Previous ticket" on.click={game.next_ticket(-1)}>
      <Icon name={icons.chevron_left}/>
    </button>
    <p role="status">
      <span class="place">{crossword.layout.entries[ticket].title()}</span>
      <Sentence raffle={raffle} ticket={ticket}/>
      if wording.complaint(raffle, crossword.standing(game.grid, ticket)) is some(complaint) {
        <span class="complaint">{complaint}</span>
      }
    </p>
    <button class="ghost icon" aria-label="Next ticket" on.click={game.next_ticket(1)}>
      <Icon name={icons.chevron_right}/>
    </button>
  </div>
}

const keys: List<Digit> = [1, 2, 3, 4, 5, 6, 7, 8, 9, 0]

view Keypad() {
  <div class="keypad" class.maybes={game.writes_maybes} role="group" aria-label="Digits">
    for digit in keys {
      <button aria-label="Write {digit}" on.click={game.press(digit)}>"{digit}"</button>
    }
  </div>
}

view Tools() {
  <div class="tools">
    <button
      class="ghost"
      aria-pressed={game.writes_maybes}
      disabled={game.is_won}
      on.click={game.toggle_maybes()}
    >
      <Icon name={icons.pencil}/> "Maybes"
    </button>
    <button class="ghost" disabled={game.is_won} on.click={game.backspace()}>
      <Icon name={icons.eraser}/> "Rub out"
    </button>
    <button class="ghost" disabled={not game.history.can_undo()} on.click={game.undo()}>
      <Icon name={icons.undo_2}/> "Undo"
    </button>
    <button class="ghost" disabled={not game.history.can_redo()} on.click={game.redo()}>
      <Icon name={icons.redo_2}/> "Redo"
    </button>
    <button class="ghost" disabled={game.pad.is_blank()} on.click={game.start_over()}>
      <Icon name={icons.trash_2}/> "Clear"
    </button>
  </div>
}
