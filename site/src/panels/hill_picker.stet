import widgets/menus
import ../cellar
import ../estate
import ../game
import ../rules/hills { HillId }
import ./rosette { Rosette }

pub view HillPicker() {
  <menus.Select class="hill-picker" popup_class="hill-list" aria-label="Hill">
    view label() {
      <span class="hill-title">{game.hill.design.title}</span>
      <Award hill={game.hill.id}/>
      if estate.place_of(game.hill.id) is some(place) {
        <small>"Hill {place + 1} of {estate.hills.size}"</small>
      }
    }
    for hill in estate.hills key hill.id.name() {
      <menus.Option selected={hill.id == game.hill.id} on.click={game.go_to(hill.id)}>
        <span class="hill-name">{hill.design.title}</span>
        <Award hill={hill.id}/>
      </menus.Option>
    }
  </menus.Select>
}

view Award(hill: HillId) {
  if cellar.ribbon_of(hill) is some(ribbon) { <Rosette ribbon={ribbon}/> }
}
