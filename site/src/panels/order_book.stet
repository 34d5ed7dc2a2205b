// The hill's story and its orders, with how the orchard would do as it stands.
import icons { Icon }
import ../cellar
import ../estate
import ../game
import ../rules/made { MadeHill }
import ../rules/orders { Order }
import ../wording { describe_progress }
import ./hill_picker { HillPicker }

pub view OrderBook() {
  <section id="order-book" tabindex="-1" class="sheet order-book" aria-label="Orders">
    <HillPicker/>
    <p class="story">{game.hill.design.story}</p>
    <ul>
      for order in game.orders { <OrderLine order={order}/> }
    </ul>
    <Outlook/>
    if estate.find_made(game.hill.id) is some(made) { <KnownGold made={made}/> }
  </section>
}

view KnownGold(made: MadeHill) {
  <p id="known-gold" class="known-gold">
    if made.known_gold is some(planted) {
      "Gold can be won with {planted.size.with_noun("piece", "pieces")}."
    } else {
      "This hill can't be shared until you've won gold on it."
    }
  </p>
}

view Outlook() {
  (grown, lost) = (game.harvest.tumbles.size, game.harvest.in_grass.size)

  if cellar.ribbon_of(game.hill.id) is some(:gold) {
    <p class="outlook">
      "The gold is already won. {grown} apples will fall, and "
      if lost == 0 { "none will be lost." } else { "{lost} will be lost." }
    </p>
  } else {
    <p class="outlook" class.ready={game.ribbon is not none}>
      match game.ribbon {
        some(:gold) => "Not an apple wasted. Run the year for a gold ribbon!"
        some(:blue) => "Run the year for a blue ribbon. For gold, rescue the {lost} in the grass."
        none => "{grown} apples will fall, and {lost} will stay in the grass."
      }
    </p>
  }
}

view OrderLine(order: Order) {
  live progress = order.progress(game.harvest)

  <li class="order is-{order.taste.name}" class.filled={@progress == :filled}>
    <span class="tick">
      if @progress == :filled { <Icon name={icons.check}/> }
    </span>
    <strong>{order.wording()}</strong>
    <small>"{order.customer}: “{describe_progress(@progress, order.taste)}”"</small>
  </li>
}
