import widgets/menus
import ../game
import ../rules/hills { Hill }

pub view HillPicker() {
  <menus.Select class="hill-picker" aria-label="Hill">
    view label() {
      <span class="hill-title">{game.hill.title}</span>
      <small>"Hill {Int(game.hill) + 1} of {Hill.all.size}"</small>
    }
    for hill in Hill.all key hill.name {
      <menus.Option selected={hill == game.hill} on.click={game.go_to(hill)}>
        {hill.title}
      </menus.Option>
    }
  </menus.Select>
}
