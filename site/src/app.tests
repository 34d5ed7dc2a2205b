import test_tabs { css, open_tab }

with test_tabs

test "the page opens on Home Farm, half planted" {
  tab = open_tab("/")
  expect [".tree", ".hive", ".hedge", ".press", ".boulder", ".long-grass"].map(
    kind => tab.count(css(".scene {kind}"))
  ) == [5, 2, 4, 2, 2, 4]
  expect tab.count(css("#piece-C2 .tree.is-dawn_blush")) == 1
  expect tab.count(css("#piece-I3 .hedge.to-left")) == 1
}

test "the page fits a phone" {
  tab = open_tab("/")
  tab.resize(360, 740)
  expect not tab.overflows_horizontally(css("html"))
}

test "clicking about at random breaks nothing" {
  set_time_limit(120s)
  tab = open_tab("/")
  tab.set_frame_rate(4)
  tab.run_random_steps(120)
}
