import widgets/menus
import ../cellar
import ../game
import ../rules/hills { Original }
import ./rosette { Rosette }

pub view HillPicker() {
  <menus.Select class="hill-picker" aria-label="Hill">
    view label() {
      <span class="hill-title">{game.hill.title}</span>
      <Award hill={game.hill}/>
      <small>"Hill {Int(game.hill) + 1} of {Original.all.size}"</small>
    }
    for hill in Original.all key hill.name {
      <menus.Option selected={hill == game.hill} on.click={game.go_to(hill)}>
        {hill.title}
        <Award hill={hill}/>
      </menus.Option>
    }
  </menus.Select>
}

view Award(hill: Original) {
  if cellar.ribbons.get(hill) is some(ribbon) { <Rosette ribbon={ribbon}/> }
}
