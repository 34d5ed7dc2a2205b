// The controls that float over the hill.
import icons { Icon }
import ../almanac

pub view SkyControls() {
  <div class="sky-controls">
    <div class="seasons" role="group" aria-label="Season to show">
      <button
        class="plain"
        aria-pressed={almanac.season == :spring}
        on.click={almanac.look_at(:spring)}
      >
        <Icon name={icons.flower}/>"Spring"
      </button>
      <button
        class="plain"
        aria-pressed={almanac.season == :fall}
        on.click={almanac.look_at(:fall)}
      >
        <Icon name={icons.apple}/>"Fall"
      </button>
    </div>
    <button class="primary run" on.click={almanac.run_year()}>
      <Icon name={icons.play}/>"Run the year"
    </button>
  </div>
}
