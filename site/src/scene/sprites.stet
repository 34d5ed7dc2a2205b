// The drawings of the pieces. Each is centered on its plot, with the ground at about y = 20.
import ../rules/orchard { Piece, Side }
import ../rules/varieties { Variety }
import ./perspective { Point }
import ./shapes { bough, crown_center, scalloped, seed_spot }

// Each variety has its own outline, so that color isn't the only way to tell them apart.
table crown(variety: Variety) -> Text {
  :dawn_blush  => scalloped(crown_center, 26.0, 23.0, 9, 11.0)
  :rusty_monk  => scalloped(crown_center, 30.0, 19.0, 7, 15.0)
  :green_vixen => scalloped(crown_center, 22.0, 26.0, 12, 8.0)
  :honey_bell  => scalloped(crown_center, 23.0, 21.0, 5, 14.5)
  :crowheart   => scalloped(crown_center, 29.0, 23.0, 16, 6.0)
  :frost_nip   => scalloped(crown_center, 25.0, 27.0, 6, 21.0)
}

const blossom: Text = List
  .filled_by(15, i => scalloped(seed_spot(i, 6.2).moved(0.0, crown_center.y), 2.7, 2.7, 5, 1.6))
  .join("")

pub view Sprite(piece: Piece, is_in_blossom: Bool = true, apples: Int = 0) {
  match piece {
    :tree(variety) => <Tree variety={variety} is_in_blossom={is_in_blossom} apples={apples}/>
    :hive => <Hive/>
    :hedge(side) => <Hedge side={side}/>
    :press => <Press/>
    :boulder => <Boulder/>
    :long_grass => <LongGrass/>
  }
}

view Tree(variety: Variety, is_in_blossom: Bool, apples: Int) {
  <g class="tree is-{variety.name}" class.in-blossom={is_in_blossom}>
    <ellipse class="shadow" cx="3" cy="21" rx="24" ry="7"/>
    <path fill="#6b4630" d="M-8 22Q-3 17-4 0H4Q3 17 8 22Q0 25-8 22Z"/>
    <path class="crown-shade" transform="translate(1.5 3.5)" d={crown(variety)}/>
    <path class="crown" d={crown(variety)}/>
    <path class="blossom" d={blossom}/>
    for number in 0..apples {
      <circle class="fruit" cx={bough(number).x} cy={bough(number).y} r="4.8"/>
    }
  </g>
}

view Hive() {
  <g class="hive">
    <ellipse class="shadow" cx="2" cy="21" rx="22" ry="6"/>
    <path fill="#6b4630" d="M-21 10h42v5h-5v8h-4v-8h-24v8h-4v-8h-5Z"/>
    <g fill="#f2c14e" stroke="#a8741c" stroke-width="1.4">
      <rect x="-7" y="-28" width="14" height="9" rx="4.5"/>
      <rect x="-13" y="-22" width="26" height="9" rx="4.5"/>
      <rect x="-17" y="-15" width="34" height="9" rx="4.5"/>
      <rect x="-19" y="-7" width="38" height="9" rx="4.5"/>
      <rect x="-19" y="1" width="38" height="9" rx="4.5"/>
    </g>
    <path fill="#4a2f17" d="M-5 10v-4a5 5 0 0 1 10 0v4Z"/>
  </g>
}

const hedge_leaves: Text = scalloped(Point {}, 34.0, 9.0, 14, 8.0)

view Hedge(side: Side) {
  <g
    class="hedge to-{side.name}"
    transform={if side == :left { "scale(-1 1)" } else { "scale(1 1)" }}
  >
    <g transform="rotate(27) translate(0 13)">
      <ellipse class="shadow" cx="4" cy="12" rx="35" ry="8"/>
      <path fill="#244d2e" transform="translate(2 4)" d={hedge_leaves}/>
      <path fill="#37703f" d={hedge_leaves}/>
      <path class="hedge-arrows" d="M-17-4l6 4-6 4M-3-4l6 4-6 4M11-4l6 4-6 4"/>
    </g>
  </g>
}

view Press() {
  <g class="press">
    <ellipse class="shadow" cx="2" cy="22" rx="31" ry="7"/>
    <path fill="#6b4630" d="M-27-24h54v7h-3v39h-6v-39h-36v39h-6v-39h-3Z"/>
    <path stroke="#4d4f55" stroke-width="4" stroke-linecap="round" d="M0-32v24M-12-32h24"/>
    <path fill="#c98d4e" d="M-16-6h32l-1 23h-30Z"/>
    <path stroke="#94602f" stroke-width="1.2" d="M-10-5v22M-3.5-5v22M3.5-5v22M10-5v22"/>
    <path stroke="#4d4f55" stroke-width="2.4" d="M-16 2h32M-15.5 11h31"/>
    <ellipse cy="-6" rx="16" ry="4" fill="#5a3a1e" stroke="#dda868" stroke-width="1.5"/>
    <rect x="-29" y="16" width="58" height="7" rx="2" fill="#8a5a36"/>
  </g>
}

view Boulder() {
  <g class="boulder">
    <ellipse class="shadow" cx="3" cy="16" rx="28" ry="7"/>
    <path fill="#8d9091" d="M-25 14l4-17 15-14 15 2 13 15 3 14q-25 9-50 0Z"/>
    <path fill="#b7b9b3" d="M-25 14l4-17 15-14 15 2-8 13-12 6Z"/>
    <path fill="#74787d" d="M25 14l-3-14-11 6-4 12q10-1 18-4Z"/>
    <path fill="#7d9c4a" d="M-22 15q3-8 9-4 6-3 8 7-9 0-17-3Z"/>
  </g>
}

view LongGrass() {
  <g class="long-grass">
    <ellipse class="shadow" cy="9" rx="33" ry="16"/>
    for (x, y) in [(-10, 2), (13, 3), (-21, 14), (22, 15), (1, 20)] key x {
      <path
        class="blades"
        transform="translate({x} {y})"
        d="M-8 0q0-10-6-17 8 4 10 11 0-12-2-20 6 8 6 18 2-11 8-16-3 9-3 18 3-7 10-9-6 7-7 15Z"
      />
    }
  </g>
}
