// The button that copies a link, and the field that shows the link if it wasn't copied.
import browser
import icons { Icon }
import widgets/dialog
import ../sharing

pub view LinkButton() {
  <button
    class="ghost"
    aria-label="Copy link"
    aria-describedby="known-gold"
    disabled={not sharing.can_share}
    on.click={sharing.copy_link(true)}
  >
    <Icon name={icons.link}/>
    <span class="wide-only">"Copy link"</span>
  </button>
  if sharing.uncopied_link is some(link) {
    <dialog.Dialog aria-label="The link wasn't copied" on.close={sharing.put_link_away()}>
      <div class="dialog-title">
        <h2>"The link wasn't copied"</h2>
        <button on.click={sharing.put_link_away()}>"Close"</button>
      </div>
      <p class="muted">"This browser wouldn't do it. You can copy it yourself from here."</p>
      <LinkField link={link}/>
    </dialog.Dialog>
  }
}

view LinkField(link: Text) {
  // A test can't see a selection, so the field says how many letters it selected.
  var selected = 0

  <textarea
    class="whole-link"
    aria-label="Link to this orchard"
    readonly
    autofocus
    value={link}
    data-selected={@selected}
    on.mount={
      element.select()
      @selected = element.selection_end - element.selection_start
    }
  ></textarea>
}
