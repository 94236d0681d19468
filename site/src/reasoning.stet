// One step of reasoning, as the explanation and the hints both show it.
import ./narration
import ./portrait { Cameo }
import ./raffle { Raffle }
import ./step { Step }
import ./ways_table { WaysTable }

pub view Reasoning(raffle: Raffle, step: Step) {
  <ol class="stages">
    for at, stage in narration.stages(raffle, step) key stage.ticket {
      <li>
        <Cameo relative={raffle.relative(stage.ticket)}/>
        <p>"{stage.text} " <strong>{stage.outcome}</strong></p>

        // The first ticket's numbers are in its words, and the last's ways are below.
        if 0 < at < step.width() - 1 {
          <div class="so-far">
            <WaysTable raffle={raffle} tickets={step.tickets[..=at]} rows={stage.rows} settled={[]}>
              view action(_row) {}
            </WaysTable>
          </div>
        }
      </li>
    }
  </ol>

  // With one ticket or one way, the words already have all the numbers.
  if step.width() > 1 and step.rows.size > 1 {
    <WaysTable raffle={raffle} tickets={step.tickets} rows={step.rows} settled={step.squares()}>
      view action(_row) {}
    </WaysTable>
  }
  <p class="conclusion">{narration.conclusion(raffle, step)}</p>
}
