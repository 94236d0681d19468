// How to play, and the keyboard's shortcuts.
import widgets/dialog
import widgets/shortcuts { Command }
import ./game
import ./puzzle { Grade }

type Shortcut = maybes | undo | redo | help

const commands = [
  Command { id: Shortcut.maybes, label: "Switch between digits and maybes", keys: "m" },
  Command { id: Shortcut.undo, label: "Undo", keys: "mod+z" },
  Command { id: Shortcut.redo, label: "Redo", keys: "mod+shift+z" },
  Command { id: Shortcut.help, label: "How to play", keys: "?" },
]

var listener = shortcuts.Listener()
var is_open = false

pub fn open() { @is_open = true }

pub fn run_shortcut(key: KeyEvent, has_grid: Bool) {
  usable = commands.filter(command => has_grid or command.id == :help)
  match @listener.press(key, usable) else return {
    :maybes => game.toggle_maybes()
    :undo => game.undo()
    :redo => game.redo()
    :help => open()
  }
}

pub view Help() {
  if @is_open {
    <dialog.Dialog class="help" aria-labelledby="help" on.close={@is_open = false}>
      <h2 id="help" tabindex="-1" autofocus>"How to play"</h2>
      <p>
        "Put one digit in each white square, so that every clue is true. Each run of squares, across or down, is one relative’s raffle ticket. "
        <strong>"No ticket starts with zero, and no two are equal."</strong>
      </p>
      <p>
        "There’s just one answer, and you never have to guess. Start with Grandma’s ticket, which has only a handful of possibilities. A clue works both ways: if Dad’s is twice Mum’s, then Mum’s is half of Dad’s."
      </p>
      <h3>"Keeping lists"</h3>
      <p>
        "“What fits” lists a ticket’s numbers. Turn on “Strike out”, and press a number to strike it out or bring it back. Strikes stay whatever digits you write, and the clue says how many numbers are left. “Bring them all back” removes a ticket’s strikes."
      </p>
      <p>
        "Tickets that you consider together get only the numbers that are left. “Keep only these” then strikes every number that fits one of them but is in none of the ways. A hint tells you if you’ve struck a ticket’s true number, and Undo and Clear work on strikes too."
      </p>
      <h3>"Using your maybes"</h3>
      <p>
        "Press “Maybes” to note the digits that a square might take. Turn on “Use my maybes” in “What fits”, and its lists and counts give an empty square that has maybes only those digits. Just the squares of the chosen tickets count."
      </p>
      <p>
        "A wrong maybe can hide the true number, so “Keep only these” never strikes a number because of one. Hints, the explanation and winning ignore maybes."
      </p>
      <h3>"The grades"</h3>
      <p>
        "A raffle is graded by how many tickets you have to consider together at its hardest step."
      </p>
      <ul>
        for grade in Grade.all {
          <li><strong>"{grade.title}:"</strong> " {grade.meaning}"</li>
        }
      </ul>
      <h3>"The keys"</h3>
      <p>
        "Type digits, and rub them out with Backspace. In the grid, the arrows move, Space or a second click turns between across and down, and Enter goes to the next ticket. Maybes are small digits for your own notes, which the lists ignore unless “Use my maybes” is on. In a list, Tab goes from number to number, and Space presses one."
      </p>
      <shortcuts.Sheet commands={commands}/>
      <button class="primary" on.click={@is_open = false}>"Back to the raffle"</button>
    </dialog.Dialog>
  }
}
