// The words that the page uses for what the rules work out.
import ./rules/blends { Blend }
import ./rules/harvest { Harvest }
import ./rules/made { LostInMirror }
import ./rules/orchard { Orchard, Piece }
import ./rules/orders { Progress, Wish }
import ./rules/plans { Refusal, Supply }
import ./rules/plots { Plot }
import ./rules/pollination {
  Lack, apples_per_week, crop, hive_range, is_pollinated, lack_of, partners_during,
}
import ./rules/varieties { Taste, Variety, Week, all_weeks }

pub fn title_of(piece: Piece?) -> Str {
  match piece {
    none => "Open grass"
    some(:tree(variety)) => variety.title
    some(:hive) => "Hive"
    some(:hedge(:left)) => "Left hedge"
    some(:hedge(:right)) => "Right hedge"
    some(:press) => "Press"
    some(:boulder) => "Boulder"
    some(:long_grass) => "Long grass"
  }
}

pub fn title_of_supply(supply: Supply) -> Str {
  match supply {
    :sapling(variety) => variety.title
    :hive => "Hives"
    :hedge => "Hedges"
    :press => "Presses"
    :boulder => "Boulders"
    :long_grass => "Long grass"
  }
}

pub fn title_of_wish(wish: Wish) -> Text {
  match wish {
    :any_blend => "Any blend"
    :unmixed => "Unmixed"
    :varieties(count) => "{count} varieties"
  }
}

pub table explain_refusal(refusal: Refusal) -> Str {
  :taken         => "That plot is taken."
  :out_of_stock  => "There are no more of those in the shed. Move one, or dig one up."
  :fixed         => "That was here before you, and it's staying."
  :nothing_there => "There's nothing there to dig up."
}

pub fn describe_piece(piece: Piece) -> Text {
  match piece {
    :tree(variety) => "A {variety.taste.name} apple that blooms in {blossom_time(variety)}. It bears {apples_per_week} apples for each week that it shares with another variety near the same hive."
    :hive => "Its bees carry pollen between trees within {hive_range} plots of it, if they're different varieties in blossom in the same week."
    :hedge(side) => "It sends rolling apples down to the {side.name}. Click a hedge to turn it."
    :press => "It blends every apple that rolls into it. The taste with the most apples wins."
    :boulder => "Apples bounce off it, half to each side, as they do off trunks and hives."
    :long_grass => "An apple that rolls in here stays here."
  }
}

pub fn describe_tree(orchard: Orchard, tree: Plot, variety: Variety) -> Text {
  (apples, pollen) = (crop(orchard, tree), describe_pollen(orchard, tree, variety))
  if apples == 0 { pollen } else { "{apples} {variety.taste.name} apples. {pollen}" }
}

pub fn describe_pollen(orchard: Orchard, tree: Plot, variety: Variety) -> Text {
  if lack_of(orchard, tree) is some(lack) { return "No fruit: {explain_lack(lack, variety)}" }

  weeks = all_weeks.filter(week => is_pollinated(orchard, tree, week))
  partners = partners_during(orchard, tree, weeks)
  source = match partners {
    [only] => "the {title_of(orchard.get(only))} at {only.name()}"
    else => "{partners.size} partners"
  }

  "Pollen from {source} in {name_weeks(weeks)}."
}

// Names the apples that come to rest on a plot, if any do.
pub fn describe_arrivals(harvest: Harvest, plot: Plot) -> Text? {
  blend = Blend.of(harvest.tumbles.filter(it => it.end() == plot).map(it => it.apple))
  if blend.lots.is_empty() { return none }
  counts = blend.varieties().map(variety => "{blend.count_of(variety)} {variety.title}")
  "{in_a_list(counts)} will end up here."
}

pub fn sum_up(harvest: Harvest) -> Text {
  (grown, lost) = (harvest.tumbles.size, harvest.in_grass.size)
  if grown == 0 {
    return "No tree fruited. Each needs another variety that shares a hive and a blossom week."
  }

  if lost == grown {
    return "{grown} apples fell, and all stayed in the grass. They need a press in their way."
  }

  "{grown} apples fell: {grown - lost} pressed, and {lost} left in the grass."
}

// What a customer says about their order.
pub fn describe_progress(progress: Progress, taste: Taste) -> Text {
  match progress {
    :no_such_blend => "No {taste.name} blend yet?"
    :too_few_apples(count) => "I count only {count}."
    :too_few_varieties(count) => "I taste only {count.with_noun("variety", "varieties")}."
    :strays(count) => "I taste {count.with_noun("stray apple", "stray apples")}."
    :filled => "Just the thing!"
  }
}

pub fn explain_no_flip(lost: LostInMirror) -> Text {
  why = match lost {
    :ribbon => "the orchard that won its ribbon wouldn't win the same one"
    :known_gold => "its known gold wouldn't win gold"
  }

  "This hill can't be flipped. An odd apple always bounces left, so in a mirror {why}."
}

table explain_lack(lack: Lack, variety: Variety) -> Text {
  :hive        | _ => "there's no hive within {hive_range} plots."
  :partner     | _ => "no other variety shares a hive with it."
  :shared_week | _ => "it blooms in {blossom_time(variety)}, and no other variety that shares its hive does."
}

fn blossom_time(variety: Variety) -> Text {
  name_weeks(all_weeks.filter(week => variety.blooms_in(week)))
}

fn name_weeks(weeks: [Week]) -> Text {
  noun = if weeks.size == 1 { "week" } else { "weeks" }
  "{noun} {in_a_list(weeks.map(week => "{week}"))}"
}

// Gives "a", "a and b" or "a, b and c".
pub fn in_a_list(items: [Text]) -> Text {
  if items.size < 2 { return items.join("") }
  "{items[..items.size - 1].join(", ")} and {items[items.size - 1]}"
}
