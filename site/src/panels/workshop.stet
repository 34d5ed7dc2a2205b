// The buttons that act on the hill itself.
import icons { Icon }
import widgets/dialog
import widgets/toasts
import ../game
import ../making
import ../rules/drafts { Draft }
import ../rules/hills { Hill }
import ../sharing
import ../wording { explain_no_flip }

pub view Workshop() {
  <section class="sheet workshop" aria-label="Hills of your own">
    <button class="ghost" on.click={making.begin(Draft.blank())}>
      <Icon name={icons.mountain}/>"Make a hill"
    </button>
    <button class="ghost" on.click={making.begin(Draft.of(game.hill.design))}>
      <Icon name={icons.copy_plus}/>"Copy this hill"
    </button>
    if game.hill.id is :made(_) {
      <button class="ghost" on.click={making.begin_changing(game.hill)}>
        <Icon name={icons.pencil}/>"Change this hill"
      </button>
      <button class="ghost" on.click={flip()}>
        <Icon name={icons.arrow_left_right}/>"Flip this hill"
      </button>
      <button class="ghost" on.click={await offer_to_delete(game.hill)}>
        <Icon name={icons.trash_2}/>"Delete this hill"
      </button>
    }
    <button
      class="ghost"
      aria-describedby="known-gold"
      disabled={not sharing.can_share}
      on.click={sharing.copy_link(false)}
    >
      <Icon name={icons.share_2}/>"Share this hill"
    </button>
  </section>
}

fn flip() {
  game.flip() catch refusal {
    match refusal {
      :deleted => toasts.show("Another tab has deleted that hill.", kind: :warning)
      :would_lose(lost) => toasts.show(explain_no_flip(lost), kind: :warning, duration: 10s)
    }
  }
}

fn offer_to_delete(hill: Hill) {
  is_wanted = await dialog.confirm(
    "Delete {hill.design.title}?",
    detail: "Its planting and its ribbon go with it. Its bottles stay in the cellar.",
    accept: "Delete it",
    decline: "Keep it",
    is_destructive: true,
  )
  if is_wanted { game.delete(hill) }
}
