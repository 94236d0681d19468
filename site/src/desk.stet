// The help that's on offer beside the puzzle.
import widgets/tabs
import ./explanation { Explanation }
import ./fits { Fits }
import ./game
import ./hints { Hints }
import ./prizes { Prizes }
import ./raffle { Raffle }

table Drawer  | title: Str {
  fits        | "What fits"
  hint        | "Hint"
  explanation | "Explanation"
}

pub view Desk(raffle: Raffle) {
  var drawer = Drawer.fits

  <section class="desk" aria-label="Help">
    <tabs.Tabs
      id="desk"
      aria-label="Kinds of help"
      items={Drawer.all}
      selected={@drawer}
      on.select={
        @drawer = value
        game.show_step(none)
      }
    >
      view label(it) { "{it.title}" }
    </tabs.Tabs>
    <tabs.Panel id="desk" class="drawer">
      match @drawer {
        :fits | :hint if game.is_won => <Prizes raffle={raffle}/>
        :fits => <Fits raffle={raffle}/>
        :hint => <Hints raffle={raffle}/>
        :explanation => <Explanation raffle={raffle}/>
      }
    </tabs.Panel>
  </section>
}
