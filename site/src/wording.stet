// The words that the page uses for what the rules work out.
import ./rules/orchard { Piece }
import ./rules/plans { Refusal }

pub fn title_of(piece: Piece?) -> Str {
  match piece {
    none => "Open grass"
    some(:tree(variety)) => variety.title
    some(:hive) => "Hive"
    some(:hedge(:left)) => "Left hedge"
    some(:hedge(:right)) => "Right hedge"
    some(:press) => "Press"
    some(:boulder) => "Boulder"
    some(:long_grass) => "Long grass"
  }
}

pub table explain_refusal(refusal: Refusal) -> Str {
  :taken         => "That plot is taken."
  :out_of_stock  => "There are no more of those in the shed. Move one, or dig one up."
  :fixed         => "That was here before you, and it's staying."
  :nothing_there => "There's nothing there to dig up."
}
