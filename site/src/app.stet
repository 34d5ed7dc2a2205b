import widgets/dialog
import widgets/toasts
import widgets/tooltips
import ./almanac
import ./keys
import ./panels/field_note { FieldNote }
import ./panels/order_book { OrderBook }
import ./panels/pressing_day { PressingDay }
import ./panels/shed { Shed }
import ./panels/sky_controls { SkyControls }
import ./panels/toolbar { Toolbar }
import ./panels/tree_book { TreeBook }
import ./scene/scene { Scene }

view Page() {
  <div class="app" on.keydown={keys.press(event)}>
    <header class="masthead">
      <h1>"The Cider Hill"</h1>
      <p class="tagline">"Match the blossoms in spring. Steer the apples in fall."</p>
      <Toolbar/>
    </header>
    <main>
      <div class="stage"><SkyControls/><Scene/><FieldNote/></div>
      <aside><OrderBook/><Shed/></aside>
      <TreeBook/>
    </main>
    if almanac.phase == :pressing_day { <PressingDay/> }
    <dialog.ConfirmDialog/>
    <toasts.ToastList/>
    <tooltips.Tooltips/>
  </div>
}
