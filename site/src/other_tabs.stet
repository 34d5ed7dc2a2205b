// Keeps this tab up with what the others save.
//
// An action that saves calls `catch_up` before it looks at a hill or a planting, and again after
// each question that it asks. If it has changed the list of hills, another call shows that at once.
// There's nothing else to call.
import ./estate
import ./game
import ./histories
import ./making
import ./save_queue
import ./saves

// Word of another tab's save can come late, so this looks for one now. It may change the hill and
// the plan on show, and the maker's draft.
pub fn catch_up() {
  save_queue.read_again()
  follow_saves()
}

task watch_saves {
  restart on estate.hills, estate.flips, saves.planting_texts

  follow_saves()
}

// Each file that has a copy of something that's saved is listed here.
fn follow_saves() {
  histories.follow_saves()
  game.follow_saves()
  making.follow_saves()
}
