import icons { Icon }
import widgets/dialog
import widgets/shortcuts
import ../keys
import ../rules/orchard { Piece }
import ../scene/sprites { Sprite }
import ../wording { describe_piece, title_of }

const examples: List<Piece> = [
  :tree(:dawn_blush), :hive, :hedge(:right), :press, :boulder, :long_grass,
]

pub view Help() {
  var is_open = false

  <button class="ghost" aria-label="How to play" on.click={@is_open = true}>
    <Icon name={icons.book_open}/>
    <span class="wide-only">"How to play"</span>
  </button>
  if @is_open {
    <dialog.Dialog class="help" aria-label="The orchardist's guide" on.close={@is_open = false}>
      <div class="dialog-title">
        <h2>"The orchardist's guide"</h2>
        <button on.click={@is_open = false}>"Close"</button>
      </div>
      <Guide/>
    </dialog.Dialog>
  }
}

view Guide() {
  <p>
    "In spring, a tree fruits only if a different variety shares both a hive's range and a blossom "
    "week with it. In fall, its apples roll straight downhill into the first press that they meet. "
    "Fill every order for a blue ribbon, and leave nothing in the grass for a gold one. If two "
    "tastes tie in a press, bitter beats sharp, and both beat sweet."
  </p>
  <div class="pieces">
    for piece in examples key piece.word() {
      <div>
        <svg viewBox="-44 -52 88 88" aria-hidden="true"><Sprite piece={piece}/></svg>
        <p><strong>"{title_of(piece)}. "</strong> {describe_piece(piece)}</p>
      </div>
    }
  </div>
  <h3>"Controls"</h3>
  <p>
    "Pick something from the shed, and click a plot. Drag a piece to move it, or right-click to dig "
    "it up. From the keyboard, Tab to the hill, and use the arrows, Enter and Delete."
  </p>
  <shortcuts.Sheet class="key-list" commands={keys.commands}/>
  <h3>"Hills of your own"</h3>
  <p>
    "“Make a hill” starts from nothing, and “Copy this hill” from the one on show. Lay out its ground, "
    "boulders and long grass too, then stock its shed, write its orders and save it. You can change "
    "or delete it later. A new ground, shed or orders cost it its ribbon and its known gold, but its "
    "old bottles stay in the cellar. “Flip this hill” mirrors a made hill and your planting from "
    "left to right, and keeps its ribbon."
  </p>
  <p>
    "Once gold has been won on a made hill, “Share this hill” sends it bare, and “Copy link” sends "
    "your planting too. Either link carries the smallest orchard that's known to win, which your "
    "friend's page checks and keeps to itself. The orders say only how many pieces it has."
  </p>
}
