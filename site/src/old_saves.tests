// What older versions of the page saved. The texts here came from those versions, so no code of
// the page's may write them. Unless a test says otherwise, they're from before each hill had keys
// of its own.
import test_tabs { BrowserTab, css, open_blank_tab, open_tab }
import ./helpers/clicks { clear_hill, copy_hill, delete_hill, flip_hill, go_to, replant }
import ./helpers/readings { heading, known_gold, piece_on, planted_plots }
import ./rules/helpers { mill_draft, mills_orchard, planted }
import ./rules/made { MadeHill }

with test_tabs

const mill_key = "8764172f-ebfd-4d47-87b2-c2454d59c215"
const weir_key = "fd0e40bc-5f71-4bf2-a2a7-e0562f62c910"

const shed_and_orders = `"shed":[[{"sapling":"dawn_blush"},"0"],[{"sapling":"rusty_monk"},"0"],`
  + `[{"sapling":"green_vixen"},"0"],[{"sapling":"honey_bell"},"0"],[{"sapling":"crowheart"},"0"],`
  + `[{"sapling":"frost_nip"},"0"],["hive","1"],["hedge","3"],["press","0"]],`
  + `"orders":[{"customer":"The miller","taste":"bitter","apples":"8","wish":"any_blend"}]`

const ground = `"ground":"C1:dawn_blush,C6:long_grass,D5:press,E1:rusty_monk",`

const mill_line = mill_key
  + ` {"draft":{"title":"Mill Bank","story":"",`
  + `"ground":"G1:rusty_monk,H5:press,I1:dawn_blush,I6:long_grass",`
  + shed_and_orders
  + `},"prize":"G3:right,H1:hive,I3:left","gold":"G3:right,H1:hive,I3:left","flips":1}`

const weir_line = weir_key
  + ` {"draft":{"title":"Weir Bank","story":"",`
  + ground
  + shed_and_orders
  + `},"gold":"C3:right,D1:hive,E3:left","flips":0}`

const plans = `{"hills":{"made/`
  + mill_key
  + `":"C3:right,D1:hive,E3:left",`
  + `"made/`
  + weir_key
  + `":"D1:hive","boulder_brow":"A1:hive"}}`

fn old_cellar() -> Text {
  design = `{"title":"Mill Bank","story":"",` + ground + shed_and_orders + "}"
  `{"vintages":[{"made":{"key":"`
    + mill_key
    + `","design":"`
    + design.replace(`"`, `\"`)
    + `"},"planted":"C3:right,D1:hive,E3:left"}],"ribbons":[]}`
}

fn open_old_browser() -> BrowserTab {
  tab = open_blank_tab()
  tab.store(:local, "made", "{mill_line}\n{weir_line}")
  tab.store(:local, "plans", plans)
  tab.store(:local, "cellar", old_cellar())
  tab.store(:local, "hill", `"made/` + mill_key + `"`)
  tab.visit("/")
  tab
}

test "it opens as it did, and a hill that's deleted stays deleted" {
  set_time_limit(120s)
  tab = open_old_browser()
  expect heading(tab) == "Mill Bank, Hill 9 of 10, gold"
  expect known_gold(tab) == "Gold can be won with 3 pieces."
  expect piece_on(tab, "H5") == "Press" and piece_on(tab, "H1") == "Hive"
  tab.click("Cellar")
  expect tab.count(css(".flagon")) == 1 and tab.count(css(".from-D5")) == 1
  tab.click("Close")
  go_to(tab, "Boulder Brow")
  expect planted_plots(tab) == "A1"
  go_to(tab, "Weir Bank")
  expect heading(tab) == "Weir Bank, Hill 10 of 10" and planted_plots(tab) == "D1"

  delete_hill(tab)
  tab.reload()
  go_to(tab, "Mill Bank")
  expect heading(tab) == "Mill Bank, Hill 9 of 9, gold" and planted_plots(tab) == "G3 H1 I3"
  expect tab.stored(:local, "made") == mill_line
}

test "its hills keep their places as they're changed and cleared, and new ones follow them" {
  set_time_limit(120s)
  tab = open_old_browser()
  flip_hill(tab)
  clear_hill(tab)
  copy_hill(tab, name: "New Bank")
  tab.reload()
  expect heading(tab) == "New Bank, Hill 11 of 11"
  go_to(tab, "Mill Bank")
  expect heading(tab) == "Mill Bank, Hill 9 of 11, gold" and piece_on(tab, "D5") == "Press"
  expect planted_plots(tab) == ""
}

test "a damaged line or a planting that doesn't fit is still passed over, and hides nothing" {
  set_time_limit(120s)
  tab = open_old_browser()
  damaged = "{mill_line[..200]}\nnonsense"
  tab.store(:local, "made", "{damaged}\n{weir_line}")
  tab.store(:local, "plans", plans.replace(`"D1:hive"`, `"D1:hive,D2:hive"`))
  go_to(tab, "Weir Bank")
  expect heading(tab) == "Weir Bank, Hill 9 of 9" and planted_plots(tab) == ""
  delete_hill(tab)
  expect tab.stored(:local, "made") is some(text) and text.starts_with(damaged)
}

test "a damaged list of plantings gives the hill as it first was" {
  tab = open_blank_tab()
  text = each("[", `{"hills":{"home_farm":"A1:pear"}}`, `{"hills":{"home_farm":"D3:hive"}}`)
  tab.store(:local, "plans", text)
  tab.visit("/")
  expect piece_on(tab, "C2") == "Dawn Blush" and piece_on(tab, "D3") == "Boulder"
}

test "a cellar that was saved before hills could be made still opens" {
  tab = open_tab("/")
  tab.store(
    :local,
    "cellar",
    `{"vintages":[{"hill":"lonely_tree","planted":"F4:press,G2:hive,H2:rusty_monk"}],`
      + `"ribbons":[["lonely_tree","blue"]]}`,
  )
  replant(tab)
  expect heading(tab) == "The Lonely Tree, Hill 2 of 8, blue" and piece_on(tab, "F4") == "Press"
}

test "a hill that was saved before hills could be flipped can be read" {
  saved = `{"draft":{"title":"Mill Bank","story":"",`
    + ground
    + shed_and_orders
    + `},"prize":"C3:right,D1:hive,E3:left","gold":"C3:right,D1:hive,E3:left"}`
  var won = MadeHill.of(mill_draft()) else panic("it's outside the limits")
  won.record_year(planted(mills_orchard))
  expect MadeHill.read(saved) == won
}
