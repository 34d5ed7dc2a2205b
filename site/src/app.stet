import widgets/dialog
import widgets/toasts
import widgets/tooltips
import ./almanac
import ./cellar
import ./estate
import ./game
import ./hands
import ./keys
import ./making
import ./other_tabs
import ./panels/field_note { FieldNote }
import ./panels/maker { Maker }
import ./panels/order_book { OrderBook }
import ./panels/pressing_day { PressingDay }
import ./panels/shed { Shed }
import ./panels/sky_controls { SkyControls }
import ./panels/toolbar { Toolbar }
import ./panels/tree_book { TreeBook }
import ./panels/workshop { Workshop }
import ./rules/hills { Hill }
import ./saves
import ./scene/scene { Scene }
import ./sharing { BrowserCopier, Copier }

with Copier = BrowserCopier {}

// Another orchard never takes the place of a player's work unless they've said yes.
claim before game.replant(hill, plan) {
  dialog.confirm returned true or game.would_lose_work(hill, plan) returned false
}

// Nor is a hill ever cleared unless they've said yes to a question that names it.
claim before game.clear(hill) {
  any dialog.confirm(question) returned true { asks_to_clear(question, hill) }
}

spec fn asks_to_clear(question: Str, hill: Hill) -> Bool {
  question == "Clear {hill.design.title}?"
}

// Nor is one deleted.
claim before game.delete(hill) {
  any dialog.confirm(question) returned true { asks_to_delete(question, hill) }
}

spec fn asks_to_delete(question: Str, hill: Hill) -> Bool {
  question == "Delete {hill.design.title}?"
}

// A hill is changed only after a yes, or once the page has found that no piece will be dug up.
claim before game.revise(hill, _) {
  dialog.confirm returned true
    or any game.displaced(looked_at, _) returned plots { looked_at == hill and plots.is_empty() }
}

// Nothing goes around those two, and only the end of a year can alter the cellar.
claim never uses saves.remove_hill except [game.delete]
claim never uses estate.revise except [game.revise]
claim never uses cellar.record_year except [almanac.end_year]

// The only other changes are those that the player makes to the hill on show.
claim never uses game.change except [
  game.replant,
  game.clear,
  hands.plant,
  hands.dig_up,
  hands.move,
]

// No action saves a planting, or looks for a hill to bring in, until it has caught up.
claim before saves.write_plan(_, _) { other_tabs.catch_up called }
claim before estate.find_or_add(_, _) { other_tabs.catch_up called }

// A notice says that something was copied only after the browser has copied it.
claim before toasts.show(notice) { not tells_of_copy(notice) or Clipboard.write returned true }

spec fn tells_of_copy(notice: Str) -> Bool {
  notice.contains("Copied") or notice.contains("copied")
}

view Page() {
  <div class="app" class.making={making.is_open} on.keydown={keys.press(event)}>
    <header class="masthead">
      <h1>"The Cider Hill"</h1>
      <p class="tagline">"Match the blossoms in spring. Steer the apples in fall."</p>
      <Toolbar/>
    </header>
    <main>
      <div class="stage"><SkyControls/><Scene/><FieldNote/></div>
      <aside>
        if making.is_open { <Maker/> } else { <OrderBook/><Shed/><Workshop/> }
      </aside>
      if not making.is_open { <TreeBook/> }
    </main>
    if almanac.phase == :pressing_day { <PressingDay/> }
    <dialog.ConfirmDialog/>
    <toasts.ToastList/>
    <tooltips.Tooltips/>
  </div>
}
