// The small numbers that are pinned to things on the hill. On a phone they're drawn larger, and
// only fit if each keeps to its own column and row, so there they have two lines.
import viewport
import ../almanac
import ../board
import ../rules/blends { Blend }
import ../rules/heaps { heaps_of }
import ../rules/orchard { Piece }
import ../rules/plots { Plot, column_count, row_count }
import ../rules/rolling { Apple }
import ./perspective { Point, standing_on }

const phone_query = "(max-width: 40rem)"

var is_phone = Window.matches_media(phone_query)

task follow_window {
  restart on viewport.width

  @is_phone = Window.matches_media(phone_query)
}

pub view Tags() {
  <g class="tags" class.on-phone={@is_phone} aria-hidden="true">
    <CropTags/>
    <PressTags/>
    <GrassTags/>
  </g>
}

fn pinned(plot: Plot, spot: Point) -> Text { "{standing_on(plot)} translate({spot.svg()})" }

view CropTags() {
  for plot, piece in board.orchard {
    :tree(variety) = piece else continue
    apples = almanac.crop_so_far(plot)
    <g
      id="crop-{plot.name()}"
      class="crop-tag is-{variety.name}"
      class.bare={apples == 0}
      transform={pinned(plot, crop_spot(plot))}
    >
      <circle r="11.5"/>
      <text class="count">{apples}</text>
    </g>
  }
}

// The apples that have come to rest, while the year runs.
live arrived =
  board.routes.filter(route => route.arrival() <= almanac.fall_seconds).map(route => route.tumble)

fn pressed_so_far() -> Map<Plot, List<Apple>> {
  var pressed = Map<Plot, List<Apple>>()
  for tumble in @arrived {
    if tumble.fate is :pressed(press) { pressed.get_or_insert(press, []).push(tumble.apple) }
  }

  pressed
}

view PressTags() {
  live pressed = if almanac.is_running { pressed_so_far() } else { board.harvest.pressed }

  for press, apples in @pressed {
    taste = Blend.of(apples).taste()
    <g
      id="pressed-{press.name()}"
      class="press-tag is-{taste.name}"
      transform={pinned(press, @foot)}
    >
      if @is_phone {
        <rect x="-18" y="-13" width="36" height="26" rx="4"/>
        <text y="-6" textLength="31" lengthAdjust="spacingAndGlyphs">"{taste.title} "</text>
        <text class="count" y="6.5">{apples.size}</text>
      } else {
        <rect x="-34" y="-10" width="68" height="20" rx="10"/>
        <text>"{taste.title} {apples.size}"</text>
      }
    </g>
  }
}

view GrassTags() {
  live heaps = heaps_of(if almanac.is_running { @arrived } else { board.harvest.tumbles })

  for plot, count in @heaps {
    <g id="lost-{plot.name()}" class="grass-tag" transform={pinned(plot, grass_spot(plot, @heaps))}>
      if @is_phone {
        <rect x="-14" y="-13" width="28" height="26"/>
        <text class="count" y="-6.5">{count}</text>
        <text y="6.5">" lost"</text>
      } else {
        <rect x="-26" y="-9" width="52" height="18"/>
        <text>"{count} lost"</text>
      }
    </g>
  }
}

live foot = Point { y: if @is_phone { 18.0 } else { 29.0 } }

// Apples can stop at a tree only at the edge of the hill. On a phone, their tag goes over that
// edge, and the tree's own makes way.
fn crop_spot(plot: Plot) -> Point {
  if not @is_phone { return Point { x: 22.0, y: 13.0 } }
  Point {
    x: if plot.column == column_count - 1 { -11.0 } else { 11.0 },
    y: if plot.row == row_count - 1 { 0.0 } else { 13.0 },
  }
}

fn grass_spot(plot: Plot, heaps: Map<Plot, Int>) -> Point {
  if @is_phone {
    if not has_tree(plot) { return @foot }
    if plot.row == row_count - 1 { return Point { y: 45.5 } }
    return Point { ..@foot, x: if plot.column == 0 { -36.5 } else { 36.5 } }
  }

  if not is_raised(plot, heaps) { return @foot }
  is_below_press =
    Plot.at(plot.column, plot.row - 1) is some(above) and board.orchard.get(above) == Piece.press
  Point { y: if is_below_press { -10.5 } else { -24.0 } }
}

fn has_tree(plot: Plot) -> Bool { board.orchard.get(plot) is some(:tree(_)) }

// On a wider screen it's raised instead, and any that's just above it has to make way in turn.
fn is_raised(plot: Plot, heaps: Map<Plot, Int>) -> Bool {
  has_tree(plot)
    or (plot.toward(:down) is some(below) and heaps.has(below) and is_raised(below, heaps))
}
