// The time of year that the picture shows.

pub type Season = spring | fall

pub var season = Season.spring

pub fn look_at(chosen: Season) { @season = chosen }
