// The six apples that grow on the hill.

pub const week_count = 6

pub type Week = Int where 1 <= it <= week_count

pub const all_weeks: List<Week> = [1, 2, 3, 4, 5, 6]

// A crop and its claim both count over this list.
claim every week: Week { all_weeks.count(other => other == week) == 1 }

// They go from the mildest to the strongest.
pub table Taste | title: Str {
  sweet         | "Sweet"
  sharp         | "Sharp"
  bitter        | "Bitter"
}

pub table Variety | title: Str    | taste: Taste | first_week: Week | last_week: Week {
  dawn_blush      | "Dawn Blush"  | :sweet       | 1                | 2
  rusty_monk      | "Rusty Monk"  | :bitter      | 1                | 3
  green_vixen     | "Green Vixen" | :sharp       | 2                | 4
  honey_bell      | "Honey Bell"  | :sweet       | 3                | 5
  crowheart       | "Crowheart"   | :bitter      | 4                | 6
  frost_nip       | "Frost Nip"   | :sharp       | 5                | 6
}

pub fn Variety.blooms_in(self, week: Week) -> Bool { @first_week <= week <= @last_week }

// This is what makes the game. Apples that taste alike never bloom together, so the trees that
// spring brings together are the ones that fall has to keep apart.
claim every one: Variety {
  every other: Variety {
    if one != other and one.taste == other.taste {
      every week: Week { not (one.blooms_in(week) and other.blooms_in(week)) }
    }
  }
}

// Every blossom week of every variety has a possible partner.
claim every one: Variety {
  every week: Week {
    any other in Variety.all { other != one and other.blooms_in(week) }
  }
}
