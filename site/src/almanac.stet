// The time of year that the picture shows. The player chooses it while planning, and a clock sets
// it while the year runs.
import ./board
import ./cellar
import ./game
import ./making
import ./rules/plots { Plot }
import ./rules/pollination { crop_by }
import ./rules/varieties { Week, all_weeks, week_count }
import ./scene/targets { plot_in_focus }

const seconds_per_week = 1.0
const fall_begins = F64(week_count) * seconds_per_week + 1.2
const pause_before_bottling = 0.9

pub table Season | title: Str {
  spring         | "Spring"
  summer         | "Summer"
  fall           | "Fall"
}

pub type Phase = planning | running | pressing_day

pub var phase = Phase.planning
var chosen_season = Season.spring
var seconds = 0.0

// The plot that had the focus as the latest year began.
pub var begun_on: Plot? = none

pub live is_running = @phase == :running
pub live fall_seconds = @seconds - fall_begins

// It's none unless the year is running through spring.
pub live week: Week? = if @is_running {
  Week.of((@seconds / seconds_per_week).floor().to_int_clamped(0, week_count) + 1)
} else {
  none
}

pub live season: Season = if not @is_running {
  @chosen_season
} else if @week is not none {
  :spring
} else if @seconds < fall_begins {
  :summer
} else {
  :fall
}

// A player who's planning sees all of spring at once.
pub live blossom_weeks: List<Week> = if @week is some(week) {
  [week]
} else if @season == :spring {
  all_weeks
} else {
  []
}

pub live apples_are_falling = @is_running and @season == :fall

pub fn crop_so_far(tree: Plot) -> Int { crop_by(board.orchard, tree, @week else week_count) }

pub fn look_at(chosen: Season) { @chosen_season = chosen }

pub fn run_or_skip() {
  if @is_running { end_year() } else { run_year() }
}

fn run_year() {
  if making.is_open { return }
  @begun_on = plot_in_focus()
  @seconds = 0.0
  @phase = :running
  if Window.matches_media("(prefers-reduced-motion: reduce)") { end_year() }
}

fn end_year() {
  @phase = :pressing_day
  @chosen_season = :fall
  cellar.record_year()
}

pub fn back_to_planning() { @phase = :planning }

task keep_time {
  run while @is_running

  last_arrival = board.routes.map(route => route.arrival()).max() else 0.0
  var last_frame = await Window.next_frame()
  while @fall_seconds < last_arrival + pause_before_bottling {
    now = await Window.next_frame()

    // A hidden tab gets no frames, so a long gap counts as a short one.
    @seconds += min(now - last_frame, 250.0) / 1000.0
    last_frame = now
  }

  end_year()
}

// A year belongs to one orchard, so any change to the plan, or to what it's played for, calls it
// off.
task watch_plan {
  restart on game.hill.id, board.plan, game.orders

  back_to_planning()
}
