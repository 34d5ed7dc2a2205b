// The buttons that act on the whole plan.
import icons { Icon }
import widgets/dialog
import ../board
import ../game
import ../making
import ../rules/hills { Hill }
import ./cellar_door { CellarDoor }
import ./help { Help }
import ./link_button { LinkButton }
import ./maker { MakerButtons }

pub view Toolbar() {
  <div class="toolbar">
    <button
      class="ghost icon"
      aria-label="Undo"
      data-tip="Undo"
      disabled={not board.can_undo}
      on.click={board.step_back()}
    >
      <Icon name={icons.undo_2}/>
    </button>
    <button
      class="ghost icon"
      aria-label="Redo"
      data-tip="Redo"
      disabled={not board.can_redo}
      on.click={board.step_forward()}
    >
      <Icon name={icons.redo_2}/>
    </button>
    if not making.is_open { <PlayingButtons/> }
    <Help/>
    if making.is_open { <MakerButtons/> }
  </div>
}

view PlayingButtons() {
  <button
    class="ghost icon"
    aria-label="Clear the hill"
    data-tip="Clear the hill"
    disabled={game.plan.planted.is_empty()}
    on.click={await offer_to_clear(game.hill)}
  >
    <Icon name={icons.eraser}/>
  </button>
  <LinkButton/>
  <CellarDoor/>
}

// A running year can lead on to the next hill while the question is open, so the hill is passed in.
fn offer_to_clear(hill: Hill) {
  is_wanted = await dialog.confirm(
    "Clear {hill.design.title}?",
    detail: "All that you've planted there goes back to the shed.",
    accept: "Clear it",
    decline: "Keep it",
    is_destructive: true,
  )
  if is_wanted { game.clear(hill) }
}
