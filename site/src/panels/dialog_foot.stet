// The foot of a dialog of bottles. It stays in view, and says when there's more to scroll to.
import browser
import icons { Icon }

pub view DialogFoot(children: view()) {
  var has_more = false

  fn watch(end: HTMLElement) {
    IntersectionObserver(sightings => {
      if sightings.last() is some(latest) { @has_more = not latest.is_intersecting }
    }).observe(end)
  }

  <div class="dialog-foot" class.covering={@has_more}>
    if @has_more {
      <p class="more-below"><Icon name={icons.chevrons_down}/>"Scroll for more"</p>
    }
    children()
  </div>
  <div class="dialog-end" on.mount={watch(element)}></div>
}
