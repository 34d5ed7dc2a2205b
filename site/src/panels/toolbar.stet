// The buttons that act on the whole plan.
import icons { Icon }
import widgets/dialog
import ../game
import ../rules/hills { Hill }
import ./cellar_door { CellarDoor }
import ./help { Help }
import ./link_button { LinkButton }

pub view Toolbar() {
  <div class="toolbar">
    <button
      class="ghost icon"
      aria-label="Undo"
      data-tip="Undo"
      disabled={not game.can_undo}
      on.click={game.step_back()}
    >
      <Icon name={icons.undo_2}/>
    </button>
    <button
      class="ghost icon"
      aria-label="Redo"
      data-tip="Redo"
      disabled={not game.can_redo}
      on.click={game.step_forward()}
    >
      <Icon name={icons.redo_2}/>
    </button>
    <button
      class="ghost icon"
      aria-label="Clear the hill"
      data-tip="Clear the hill"
      disabled={game.plan.planted.is_empty()}
      on.click={await offer_to_clear(game.hill)}
    >
      <Icon name={icons.eraser}/>
    </button>
    <LinkButton/>
    <CellarDoor/>
    <Help/>
  </div>
}

// A running year can lead on to the next hill while the question is open, so the hill is passed in.
fn offer_to_clear(hill: Hill) {
  is_wanted = await dialog.confirm(
    "Clear {hill.design.title}?",
    detail: "All that you've planted there goes back to the shed.",
    accept: "Clear it",
    decline: "Keep it",
    is_destructive: true,
  )
  if is_wanted { game.clear(hill) }
}
