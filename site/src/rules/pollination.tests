import ./helpers { at, planted }

test "two varieties that share a hive bear four apples for each week that they share" {
  orchard = planted("C2:rusty_monk, E2:green_vixen, D2:hive")
  expect all_weeks.filter(week => is_pollinated(orchard, at("C2"), week)) == [2, 3]
  expect crop(orchard, at(each("C2", "E2"))) == 8
  expect lack_of(orchard, at("C2")) is none
}

test "a second partner adds only the weeks that the first one missed" {
  orchard = planted("C2:rusty_monk, E2:green_vixen, D1:dawn_blush, D2:hive, D3:hive")
  expect crop(orchard, at("C2")) == 12
}

test "a hive reaches two plots and no further" {
  orchard = planted("C1:rusty_monk, C5:dawn_blush, C6:green_vixen, C3:hive")
  expect ["C1", "C5", "C6"].map(name => crop(orchard, at(name))) == [8, 8, 0]
  expect lack_of(orchard, at("C6")) == Lack.hive
}

test "a variety can't pollinate itself" {
  orchard = planted("C2:crowheart, E2:crowheart, D2:hive")
  expect lack_of(orchard, at("C2")) == Lack.partner
}

test "trees that bloom in different weeks stay bare" {
  orchard = planted("C2:dawn_blush, E2:honey_bell, D2:hive")
  expect lack_of(orchard, at("C2")) == Lack.shared_week
}

test "neighbors stay bare if each is in the range of a different hive" {
  orchard = planted("C1:hive, C3:dawn_blush, C4:rusty_monk, C6:hive")
  expect lack_of(orchard, at(each("C3", "C4"))) == Lack.partner
}

test "only a tree has a crop" {
  orchard = planted("C2:rusty_monk, E2:green_vixen, D2:hive")
  plot = at(each("D2", "D1"))
  expect crop(orchard, plot) == 0 and lack_of(orchard, plot) is none
}
