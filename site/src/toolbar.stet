// The controls for choosing a raffle.
import icons { Icon }
import widgets/toasts
import widgets/tooltips
import ./address
import ./help
import ./puzzle { Grade }
import ./raffle { Choice }

pub view Toolbar(choice: Choice) {
  <nav aria-label="Raffles">
    <div class="segmented" role="group" aria-label="Difficulty">
      for grade in Grade.all {
        <button
          aria-pressed={grade == choice.grade}
          data-tip="The hardest step takes {grade.meaning}"
          on.click={address.open(Choice { ..choice, grade })}
        >
          {grade.title}
        </button>
      }
    </div>
    <SeedField choice={choice} key={choice.seed}/>
    <div class="others">
      <button
        class="ghost"
        on.click={address.open(Choice { ..choice, seed: address.todays_seed() })}
      >
        <Icon name={icons.calendar}/> "Today’s"
      </button>
      <button class="ghost" on.click={address.open_another(choice.grade)}>
        <Icon name={icons.dices}/> "New raffle"
      </button>
      <button class="ghost" on.click={help.open()}>
        <Icon name={icons.circle_question_mark}/> "How to play"
      </button>
    </div>
    <tooltips.Tooltips/>
  </nav>
}

view SeedField(choice: Choice) {
  var typed = "{choice.seed}"

  fn go() {
    seed = address.seed_in(@typed) else {
      toasts.show("Raffles are numbered from 1 to 99999999.", kind: :warning)
      return
    }

    address.open(Choice { ..choice, seed })
  }

  <form on.submit={go()}>
    <label for="seed">"Raffle no."</label>
    <input id="seed" inputmode="numeric" autocomplete="off" value={edit @typed}/>
    if @typed != "{choice.seed}" { <button>"Go"</button> }
  </form>
}
