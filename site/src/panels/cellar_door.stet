// The button that opens the cellar, and the shelves inside.
import icons { Icon }
import widgets/dialog
import ../cellar { Vintage, most_vintages }
import ../replanting
import ../rules/bottles { bottles_of }
import ../rules/harvest { gather }
import ./dialog_foot { DialogFoot }
import ./flagon { Shelf }

pub view CellarDoor() {
  var is_open = false

  <button class="ghost" aria-label="Cellar" on.click={@is_open = true}>
    <Icon name={icons.wine}/>
    <span class="wide-only">"Cellar"</span>
  </button>
  if @is_open {
    <dialog.Dialog class="roomy" aria-label="The cellar" on.close={@is_open = false}>
      <div class="dialog-title">
        <h2>"The cellar"</h2>
        <button on.click={@is_open = false}>"Close"</button>
      </div>
      <p class="muted">
        if cellar.vintages.is_empty() {
          "Only cobwebs so far. Run a year, and its bottles will be kept here."
        } else {
          "It keeps the bottles from your last {most_vintages} orchards."
        }
      </p>
      for i, vintage in cellar.vintages key i {
        <Rack vintage={vintage} on.replant={@is_open = false}/>
      }
      <DialogFoot/>
    </dialog.Dialog>
  }
}

view Rack(vintage: Vintage, on.replant) {
  hill = vintage.hill_that_day() else return
  plan = hill.design.puzzle.read_plan(vintage.planted) else return

  <section class="rack">
    <Shelf origin={hill.design.title} bottles={bottles_of(gather(plan.orchard()))}/>
    <button
      class="ghost"
      on.click={
        if await replanting.offer(hill, plan, "Replant this orchard?") { await on.replant() }
      }
    >
      <Icon name={icons.sprout}/>"Replant this orchard"
    </button>
  </section>
}
