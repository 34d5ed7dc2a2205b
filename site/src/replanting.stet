// Brings in a whole orchard, from a link or from the cellar.
import widgets/dialog
import ./estate
import ./game
import ./other_tabs
import ./rules/hills { Hill }
import ./rules/orchard { Orchard }
import ./rules/plans { Plan }

// Asks the question if the player has work to lose on that hill. Returns false if they keep it.
pub fn offer(
  take wanted: Hill,
  take plan: Plan,
  question: Str,
  take gold: Orchard? = none,
) -> Bool {
  loop {
    other_tabs.catch_up()
    hill = estate.find_or_add(wanted, gold)
    if game.would_lose_work(hill, plan) and not await may_replace(hill, question) { return false }

    // Another tab may have changed the hill while the question was open. Even if it has changed it
    // back, that has cost the hill its known gold.
    other_tabs.catch_up()
    if estate.find_or_add(hill, gold) == hill and game.replant(hill, plan) { return true }
  }
}

fn may_replace(hill: Hill, question: Str) -> Bool {
  await dialog.confirm(
    question,
    detail: "It will replace what you've planted on {hill.design.title}.",
    accept: "Plant it",
    decline: "Keep mine",
  )
}
