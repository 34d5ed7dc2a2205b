// The end of the year, when the bottles are set out.
import widgets/dialog
import ../almanac
import ../game
import ../rules/bottles { bottles_of }
import ../wording { sum_up }
import ./flagon { Shelf }

pub view PressingDay() {
  <dialog.Dialog class="roomy" aria-label="Pressing day" on.close={almanac.back_to_planning()}>
    <div class="pressing-day">
      <h2 tabindex="-1" autofocus>"Pressing day"</h2>
      <p class="tally">{sum_up(game.harvest)}</p>
      <Shelf hill={game.hill} bottles={bottles_of(game.harvest)}/>
      <div class="choices">
        <button on.click={almanac.back_to_planning()}>"Back to the hill"</button>
      </div>
    </div>
  </dialog.Dialog>
}
