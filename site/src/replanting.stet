// Brings in a whole orchard, from a link or from the cellar.
import widgets/dialog
import ./game
import ./rules/hills { Hill }
import ./rules/plans { Plan }

// Asks the question if the player has work to lose on that hill. Returns false if they keep it.
pub fn offer(hill: Hill, take plan: Plan, question: Str) -> Bool {
  if game.would_lose_work(hill, plan) and not await may_replace(hill, question) { return false }
  game.replant(hill, plan)
  true
}

fn may_replace(hill: Hill, question: Str) -> Bool {
  await dialog.confirm(
    question,
    detail: "It will replace what you've planted on {hill.design.title}.",
    accept: "Plant it",
    decline: "Keep mine",
  )
}
