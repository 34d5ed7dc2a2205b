// The time of year that the picture shows.

pub type Season = spring | fall

pub var season = Season.spring

pub fn look_at(chosen: Season) { @season = chosen }

pub var is_pressing_day = false

pub fn run_year() { @is_pressing_day = true }

pub fn back_to_planning() { @is_pressing_day = false }
