// A browser that has no room for a save.
import test_tabs { css }
import ./helpers { heading, named_line, open_with, plant, planted_plots, win_mill }

with test_tabs

test "a change that couldn't be saved costs none of the pieces that were" {
  set_time_limit(120s)
  is_of_shed = each(true, false)
  tab = open_with([named_line("a", "Mill Bank")])
  win_mill(tab)
  tab.set_storage_full(true)
  tab.click("Change this hill")
  if is_of_shed { tab.type("Hedges in the shed", "4") } else { tab.right_click(css("#plot-C6")) }
  tab.click("Save")
  expect tab.is_visible("Your changes couldn't be saved on this device.")

  tab.set_storage_full(false)
  hedges = if is_of_shed { "A1 A2" } else { "C6" }
  for name in hedges.split(' ') { plant(tab, "Left hedge", name) }
  tab.reload()
  expect planted_plots(tab) == if is_of_shed { "A1 A2 C3 D1 E3" } else { "C3 C6 D1 E3" }
  expect tab.texts(css(".press-tag")) == ["Bitter 16"] and heading(tab) == "Mill Bank, Hill 9 of 9"
}
