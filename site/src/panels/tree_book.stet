// A table that accounts for every tree's year.
import fields
import extra/data_table
import ../game
import ../rules/harvest { Harvest }
import ../rules/plots { Plot, all_plots }
import ../rules/pollination { crop, variety_at }
import ../rules/varieties { Variety }
import ../scene/fruit { AppleIcon }
import ../wording { describe_pollen }

data Entry { plot: Text, variety: Variety, spring: Text, apples: Int, fall: Text }
pub Entry is fields.Fields

pub view TreeBook() {
  live columns = [
    data_table.column("variety", "Tree", width: 170),
    data_table.column("plot", "Plot", width: 80, cell_class: "card-top"),
    data_table.column("spring", "In spring", sortable: false, cell_class: "wrap"),
    data_table.column("apples", "Apples", width: 110),
    data_table.column("fall", "In fall", sortable: false, cell_class: "wrap"),
  ]
  live entries = all_plots.filter_map(plot => entry_for(plot))
  live table = data_table.table(@entries, entry => entry.plot, @columns, is_paged: false)

  <section class="sheet tree-book">
    <h2>"The tree book"</h2>
    <data_table.Table
      table={@table}
      label="Trees"
      empty="Plant a tree, and its year will be written here."
      class="entries"
    >
      view cell(entry, field) {
        if field == "variety" {
          <AppleIcon variety={entry.variety}/> " {entry.variety.title}"
        } else {
          "{@table.cell_text(entry, field)}"
        }
      }
    </data_table.Table>
  </section>
}

fn entry_for(tree: Plot) -> Entry? {
  variety = try variety_at(game.orchard, tree)
  Entry {
    plot: tree.name(),
    variety,
    spring: describe_pollen(game.orchard, tree, variety),
    apples: crop(game.orchard, tree),
    fall: destinations(game.harvest, tree),
  }
}

fn destinations(harvest: Harvest, tree: Plot) -> Text {
  var counts = Map<Text, Int>()
  for tumble in harvest.tumbles {
    if tumble.apple.tree != tree { continue }
    place = if tumble.fate is :pressed(press) { "press {press.name()}" } else { "the grass" }
    counts.get_or_insert(place, 0) += 1
  }

  counts.map((place, count) => "{count} in {place}").join(", ")
}
