// The controls that float over the hill.
import icons { Icon }
import ../almanac { Season }
import ../making
import ../rules/varieties { Variety }
import ../scene/fruit { AppleIcon }

pub view SkyControls() {
  <div class="sky-controls">
    if almanac.is_running {
      <TimeOfYear/>
    } else {
      <div class="seasons" role="group" aria-label="Season to show">
        <SeasonButton season={:spring}><Icon name={icons.flower}/></SeasonButton>
        <SeasonButton season={:fall}><Icon name={icons.apple}/></SeasonButton>
      </div>
    }
    if not making.is_open { <RunButton/> }
  </div>
}

view RunButton() {
  // The second half of a double click would skip the year that the first half began.
  <button class="primary run" on.click={if event.click_count < 2 { almanac.run_or_skip() }}>
    if almanac.is_running {
      <Icon name={icons.fast_forward}/> "Skip to the cider"
    } else {
      <Icon name={icons.play}/> "Run the year"
    }
  </button>
}

view SeasonButton(season: Season, children: view()) {
  <button class="plain" aria-pressed={almanac.season == season} on.click={almanac.look_at(season)}>
    children()
    {season.title}
  </button>
}

view TimeOfYear() {
  <p class="time-of-year">
    if almanac.week is some(week) {
      "Week {week}"
      for variety in Variety.all key variety.name {
        if variety.blooms_in(week) { <AppleIcon variety={variety}/> }
      }
    } else {
      {almanac.season.title}
    }
  </p>
}
