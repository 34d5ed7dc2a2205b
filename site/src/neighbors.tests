// Rule 10, over random steps. A step may alter only the hill that it's about.
import json { Json }
import random
import test_tabs { BrowserTab, css }
import ./helpers/clicks {
  bottle, change_hill, click_plot, copy_hill, delete_hill, dig_up_if_asked, flip_hill, go_to_place,
  link_from, plant, plant_mills_orchard, retype,
}
import ./helpers/openings { open_with }
import ./helpers/stored { saved_hills, saved_plantings, stored_hill }
import ./rules/drafts { Draft }
import ./rules/helpers { mill_draft, mills_orchard }

with test_tabs

type Deed = copy_it | rename | reshape | flip | delete | receive

// All that's saved of one hill.
data Holding { hill: Text? = none, planting: Text? = none }

// Each is under the name that the save gives its hill.
fn holdings(tab: BrowserTab) -> Map<Text, Holding> {
  var found = Map.of(saved_hills(tab), it => ("made/{it.key}", Holding { hill: it.text }))
  for (name, text) in saved_plantings(tab) { found.get_or_insert(name, Holding {}).planting = text }

  found
}

fn carry_out(tab: BrowserTab, deed: Deed, step: Int, link: Str) {
  match deed {
    :copy_it => {
      copy_hill(tab)
      click_plot(tab, "K1")
    }
    :rename => retype(tab, [("Name", "Bank {step}")])
    :reshape => {
      change_hill(tab, () => {
        plant(tab, "Boulder", "K1")
        tab.type("Hedges in the shed", "{step % 2}")
      })

      dig_up_if_asked(tab)
    }
    :flip => flip_hill(tab)
    :delete => delete_hill(tab)
    :receive => tab.visit(link)
  }
}

test "making, changing, flipping, deleting or receiving a hill alters no other, and no bottle" {
  set_time_limit(300s)
  var dice = random.new(1), done = Set<Deed>()

  // These are twins, which is when one hill is likeliest to be taken for another.
  tab = open_with(
    ["a", "b", "c"].map(key => stored_hill(key, mill_draft(), won_with: mills_orchard))
  )
  bottle(tab)
  go_to_place(tab, 10)
  link = link_from(tab, "Share this hill")
  plant_mills_orchard(tab)
  bottle(tab)
  cellar = tab.stored(:local, "cellar")
  for step in 0..24 {
    before = holdings(tab)
    made = before.keys().filter(name => name.starts_with("made/"))
    chosen = dice.below(made.size)
    go_to_place(tab, 9 + chosen)
    deed = Deed.all[dice.below(Deed.all.size)]
    if deed == :delete and made.size == 1 { continue }
    carry_out(tab, deed, step, link)
    done.add(deed)

    after = holdings(tab)
    for name, held in before {
      is_its_own = name == made[chosen] and deed is :rename | :reshape | :flip | :delete
      is_received = deed == :receive and tab.stored(:local, "hill") == json.encode(name)
      expected = if is_received { with_known_gold(held) } else { held }
      if not is_its_own {
        expect (step, name, after.get(name)) == (step, name, some(expected))
      }
    }

    expect after.has(made[chosen]) == (deed != :delete) and tab.stored(:local, "cellar") == cellar
  }

  expect done.size == Deed.all.size
}

// A made hill's save. It's read here by itself, and not by the code that gives a hill its gold.
data HillSave { draft: Draft, prize: Text? = none, gold: Text? = none, flips: Int }
HillSave is Json

// A link may open a copy that has no known gold yet, and gives it the sender's.
fn with_known_gold(held: Holding) -> Holding {
  save = json.try_decode<HillSave>(held.hill else return held) else panic("the hill can't be read")
  if save.gold is not none { return held }
  Holding { ..held, hill: json.encode(HillSave { ..save, gold: mills_orchard }) }
}
