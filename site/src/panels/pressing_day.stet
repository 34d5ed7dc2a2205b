// The end of the year, when the bottles are set out.
import widgets/dialog
import ../almanac
import ../estate
import ../game
import ../rules/bottles { bottles_of }
import ../wording { describe_progress, sum_up }
import ./dialog_foot { DialogFoot }
import ./flagon { Shelf }
import ./rosette { Rosette }

pub view PressingDay() {
  live sales =
    game.orders.filter_map(order => (try order.filled_from(game.harvest), order.customer))

  <dialog.Dialog class="roomy" aria-label="Pressing day" on.close={almanac.back_to_planning()}>
    <div class="pressing-day">
      <h2 tabindex="-1" autofocus>"Pressing day"</h2>
      <p class="tally">{sum_up(game.harvest)}</p>
      <Shelf
        origin={game.hill.design.title}
        bottles={bottles_of(game.harvest)}
        customers={Map.of(@sales, sale => sale)}
      />
      <DialogFoot>
        <Unfilled/>
        <div class="choices">
          <Verdict/>
          <button on.click={almanac.back_to_planning()}>"Back to the hill"</button>
          if game.ribbon is not none and estate.after(game.hill.id) is some(next) {
            <button class="primary" on.click={game.go_to(next.id)}>
              "On to {next.design.title}"
            </button>
          }
        </div>
      </DialogFoot>
    </div>
  </dialog.Dialog>
}

view Unfilled() {
  live orders = game.orders.filter(order => order.progress(game.harvest) != :filled)

  if not @orders.is_empty() {
    <ul class="unfilled" aria-label="Unfilled orders">
      for order in @orders {
        <li class="is-{order.taste.name}">
          <strong>{order.wording()}</strong>
          <small>
            "{order.customer}: “{describe_progress(order.progress(game.harvest), order.taste)}”"
          </small>
        </li>
      }
    </ul>
  }
}

view Verdict() {
  live filled = game.orders.count(order => order.progress(game.harvest) == :filled)

  <p class="verdict">
    if game.ribbon is some(ribbon) {
      <Rosette ribbon={ribbon}/>
      "Every order filled. A {ribbon.name} ribbon!"
    } else {
      "{@filled} of {game.orders.size.with_noun("order", "orders")} filled"
    }
  </p>
}
