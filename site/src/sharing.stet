// Links that carry a hill, or a whole orchard.
import browser
import router
import widgets/toasts
import ./estate
import ./game
import ./other_tabs
import ./replanting
import ./rules/hills { Hill, Original }
import ./rules/orchard { Orchard, write_orchard }
import ./rules/parcels { Delivery, pack, unpack }
import ./rules/plans { Plan }

// A test can't make the browser refuse to copy, so it puts a refusal in this port's place.
pub port Copier {
  copy_text(text: Str) within forever -> copied | refused
}

pub data BrowserCopier {}

pub BrowserCopier is Copier {
  fn copy_text(self, text: Str) -> Copier.copy_text {
    claim (result == :copied) == (Clipboard.write(text) returned true)

    if await Clipboard.write(text) { :copied } else { :refused }
  }
}

// A link that the browser wouldn't copy is on show until the player puts it away.
pub var uncopied_link: Text? = none

// A made hill can be sent only with proof that it can be won.
pub live can_share = if estate.find_made(game.hill.id) is some(made) {
  made.known_gold is not none
} else {
  true
}

pub action copy_link(with_planting: Bool) {
  skip if running

  query = query_for(if with_planting { game.plan.planted } else { none }) else return
  link = "{window.location.origin}/?{query}"
  if await Copier.copy_text(link) != :copied {
    @uncopied_link = link
  } else if with_planting {
    toasts.show("Copied a link to this orchard.", kind: :success)
  } else {
    toasts.show("Copied a link to this hill.", kind: :success)
  }
}

fn query_for(planted: Orchard?) -> Text? {
  :original(original) =
    game.hill.id else return "made={try pack(try estate.find_made(game.hill.id), planted)}"

  if planted is some(pieces) {
    "hill={original.name}&plan={write_orchard(pieces)}"
  } else {
    "visit={original.name}"
  }
}

pub fn put_link_away() { @uncopied_link = none }

// Where a link leads. A made hill comes with its known gold.
data Destination { hill: Hill, plan: Plan? = none, gold: Orchard? = none }

fn linked_destination() -> Destination? {
  if router.query("made") is some(word) {
    Delivery { design, gold, plan } = try unpack(word)

    // Of several hills that are the same in every part, it's taken to mean the one on show.
    return Destination { hill: Hill { id: game.hill.id, design }, plan, gold }
  }

  if router.query("visit") is some(name) {
    return Destination { hill: (try Original.from_name(name)).hill() }
  }

  hill = (try Original.from_name(try router.query("hill"))).hill()
  Destination { hill, plan: try hill.design.puzzle.read_plan(try router.query("plan")) }
}

task follow_link {
  if ["hill", "visit", "made"].all(name => router.query(name) is none) { return }
  (linked, is_orchard) = (linked_destination(), router.query("hill") is not none)

  // If the link stayed in the address, a reload would plant it again over later work.
  router.replace("/")
  destination = linked else {
    if is_orchard {
      toasts.show("That link doesn't hold an orchard that fits its hill.", kind: :error)
    } else {
      toasts.show("That link is damaged, or doesn't show that its hill can be won.", kind: :error)
    }

    return
  }

  other_tabs.catch_up()
  hill = estate.find_or_add(destination.hill, destination.gold)
  game.go_to(hill.id)
  if destination.plan is some(plan) {
    _ = await replanting.offer(hill, plan, "Plant the shared orchard?", gold: destination.gold)
  }
}
