// Links that carry a whole orchard.
import browser
import router
import widgets/toasts
import ./game
import ./replanting
import ./rules/hills { Hill, Original }
import ./rules/orchard { write_orchard }
import ./rules/plans { Plan }

// A test can't make the browser refuse to copy, so it puts a refusal in this port's place.
pub port Copier {
  copy_text(text: Str) within forever -> copied | refused
}

pub data BrowserCopier {}

pub BrowserCopier is Copier {
  fn copy_text(self, text: Str) -> Copier.copy_text {
    claim (result == :copied) == (Clipboard.write(text) returned true)

    if await Clipboard.write(text) { :copied } else { :refused }
  }
}

// A link that the browser wouldn't copy is on show until the player puts it away.
pub var uncopied_link: Text? = none

pub action copy_link() {
  skip if running

  link =
    "{window.location.origin}/?hill={game.hill.id.name()}&plan={write_orchard(game.plan.planted)}"
  if await Copier.copy_text(link) == :copied {
    toasts.show("Copied a link to this orchard.", kind: :success)
  } else {
    @uncopied_link = link
  }
}

pub fn put_link_away() { @uncopied_link = none }

fn linked_orchard() -> (Hill, Plan)? {
  hill = (try Original.from_name(try router.query("hill"))).hill()
  (hill, try hill.design.puzzle.read_plan(try router.query("plan")))
}

task follow_link {
  if router.query("hill") is none { return }
  linked = linked_orchard()

  // If the link stayed in the address, a reload would plant it again over later work.
  router.replace("/")
  some((hill, plan)) = linked else {
    toasts.show("That link doesn't hold an orchard that fits its hill.", kind: :error)
    return
  }

  game.go_to(hill.id)
  _ = await replanting.offer(hill, plan, "Plant the shared orchard?")
}
