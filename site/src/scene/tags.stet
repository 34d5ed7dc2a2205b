// The small numbers that are pinned to things on the hill. They have one layout for a wide screen
// and another for a phone, and what the two share is at the end.
//
// A spot is where a tag's middle goes, from the middle of its plot, with y going down. In these
// units a plot is about 70 across and 70 down, but as little as 60 down at the sides of the hill.
// The sizes in the comments include a tag's outline, which is in tags.css.
import viewport
import ../almanac
import ../board
import ../rules/blends { Blend }
import ../rules/heaps { heaps_of }
import ../rules/orchard { Piece }
import ../rules/plots { Plot, column_count, row_count }
import ../rules/rolling { Apple }
import ../rules/varieties { Taste }
import ./perspective { Point, standing_on }

// markers.css has the same query.
const phone_query = "(max-width: 40rem)"

var is_phone = Window.matches_media(phone_query)

task follow_window {
  restart on viewport.width

  @is_phone = Window.matches_media(phone_query)
}

pub view Tags() {
  if @is_phone { <PhoneTags/> } else { <WideTags/> }
}

// The wide layout
//
// A tag has one line. From its middle, a crop's reaches 13 each way, a press's 11 up and down, and
// a heap's 10.

view WideTags() {
  <g class="tags" aria-hidden="true">
    <CropTags spot={_ => wide_beside_trunk}/>
    <PressTags spot={wide_foot}>
      view face(taste, count) {
        <rect x="-34" y="-10" width="68" height="20" rx="10"/>
        <text>"{taste.title} {count}"</text>
      }
    </PressTags>
    <GrassTags spot={wide_grass_spot}>
      view face(count) {
        <rect x="-26" y="-9" width="52" height="18"/>
        <text>"{count} lost"</text>
      }
    </GrassTags>
  </g>
}

// These two leave the piece itself in sight.
const wide_beside_trunk = Point { x: 22.0, y: 13.0 }
const wide_foot = Point { y: 29.0 }

// This is as high as a heap's tag can go and still clear the crop's tag of the plot above.
const wide_raised = Point { y: -24.0 }

// A press's tag hangs lower than that. This just fits between it and this plot's own crop's tag.
const wide_raised_under_press = Point { y: -10.5 }

fn wide_grass_spot(plot: Plot) -> Point {
  if not is_raised(plot) { return wide_foot }
  is_under_press =
    Plot.at(plot.column, plot.row - 1) is some(above) and board.orchard.get(above) == Piece.press
  if is_under_press { wide_raised_under_press } else { wide_raised }
}

// At the foot of a tree, a heap's tag would cover the crop's, so it's raised. It would then cover
// the tag of a heap that's just above, so that one is raised in turn.
fn is_raised(plot: Plot) -> Bool {
  has_tree(plot) or (plot.toward(:down) is some(below) and @heaps.has(below) and is_raised(below))
}

// The phone's layout
//
// tags.css draws each shape at 1.7 times the size that's written here, and doesn't move its spot.
// So a tag has two lines, to keep to its own column. From its middle, a crop's then reaches 22 each
// way, a press's and a heap's 23 up and down, and a heap's 25 to each side. Every spot below rests
// on those, and has to be worked out again if the 1.7 changes.

view PhoneTags() {
  <g class="tags on-phone" aria-hidden="true">
    <CropTags spot={phone_crop_spot}/>
    <PressTags spot={phone_foot}>
      view face(taste, count) {
        <rect x="-18" y="-13" width="36" height="26" rx="4"/>
        <text y="-6" textLength="31" lengthAdjust="spacingAndGlyphs">"{taste.title} "</text>
        <text class="count" y="6.5">{count}</text>
      }
    </PressTags>
    <GrassTags spot={phone_grass_spot}>
      view face(count) {
        <rect x="-14" y="-13" width="28" height="26"/>
        <text class="count" y="-6.5">{count}</text>
        <text y="6.5">" lost"</text>
      }
    </GrassTags>
  </g>
}

// This is as low as a tag can go and still clear a crop's tag in row 7.
const phone_foot = Point { y: 18.0 }

// It's nearer to the trunk than on a wide screen, so that a crop's tag stays in its column.
const phone_beside_trunk = Point { x: 11.0, y: 13.0 }

// A heap's tag that's under a crop's tag clears it by the reach of both, which is 45.
const phone_below_hill = Point { y: 45.5 }

// One that's beside it needs 47, of which the crop's tag gives 11 by being on the other side. In
// column A this reaches the rows' numbers, which is why markers.css moves them by -14px.
const phone_beside_hill = 36.5

// In the last column and the last row, a crop's tag leaves room for a heap's at the hill's edge.
fn phone_crop_spot(plot: Plot) -> Point {
  Point {
    x: if plot.column == column_count - 1 { -phone_beside_trunk.x } else { phone_beside_trunk.x },
    y: if plot.row == row_count - 1 { 0.0 } else { phone_beside_trunk.y },
  }
}

// A plot has room for only one tag. But apples can stop at a tree only at the edge of the hill, so
// there the heap's tag hangs over that edge.
fn phone_grass_spot(plot: Plot) -> Point {
  if not has_tree(plot) { return phone_foot }
  if plot.row == row_count - 1 { return phone_below_hill }
  Point { ..phone_foot, x: if plot.column == 0 { -phone_beside_hill } else { phone_beside_hill } }
}

// What both layouts share

// The apples that have come to rest, while the year runs.
live arrived =
  board.routes.filter(route => route.arrival() <= almanac.fall_seconds).map(route => route.tumble)

live pressed = if almanac.is_running { pressed_so_far() } else { board.harvest.pressed }
live heaps = heaps_of(if almanac.is_running { @arrived } else { board.harvest.tumbles })

fn pressed_so_far() -> Map<Plot, List<Apple>> {
  var found = Map<Plot, List<Apple>>()
  for tumble in @arrived {
    if tumble.fate is :pressed(press) { found.get_or_insert(press, []).push(tumble.apple) }
  }

  found
}

fn has_tree(plot: Plot) -> Bool { board.orchard.get(plot) is some(:tree(_)) }

fn pinned(plot: Plot, spot: Point) -> Text { "{standing_on(plot)} translate({spot.svg()})" }

view CropTags(spot: fn(Plot) -> Point) {
  for plot, piece in board.orchard {
    :tree(variety) = piece else continue
    apples = almanac.crop_so_far(plot)
    <g
      id="crop-{plot.name()}"
      class="crop-tag is-{variety.name}"
      class.bare={apples == 0}
      transform={pinned(plot, spot(plot))}
    >
      <circle r="11.5"/>
      <text class="count">{apples}</text>
    </g>
  }
}

view PressTags(spot: Point, face: view(Taste, Int)) {
  for press, apples in @pressed {
    taste = Blend.of(apples).taste()
    <g
      id="pressed-{press.name()}"
      class="press-tag is-{taste.name}"
      transform={pinned(press, spot)}
    >
      face(taste, apples.size)
    </g>
  }
}

view GrassTags(spot: fn(Plot) -> Point, face: view(Int)) {
  for plot, count in @heaps {
    <g id="lost-{plot.name()}" class="grass-tag" transform={pinned(plot, spot(plot))}>
      face(count)
    </g>
  }
}
