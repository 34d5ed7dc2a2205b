// The buttons that act on the hill itself.
import icons { Icon }
import ../game
import ../making
import ../rules/drafts { Draft }

pub view Workshop() {
  <section class="sheet workshop" aria-label="Hills of your own">
    <button class="ghost" on.click={making.begin(Draft.blank())}>
      <Icon name={icons.mountain}/>"Make a hill"
    </button>
    <button class="ghost" on.click={making.begin(Draft.of(game.hill.design))}>
      <Icon name={icons.copy_plus}/>"Copy this hill"
    </button>
  </section>
}
