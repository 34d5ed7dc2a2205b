import ../rules/orders { Ribbon }
import ../scene/perspective { Point }
import ../scene/shapes { scalloped }

const frill: Text = scalloped(Point {}, 10.0, 10.0, 12, 3.0)

pub view Rosette(ribbon: Ribbon) {
  <svg
    class="rosette won-{ribbon.name}"
    viewBox="-13 -13 26 34"
    role="img"
    aria-label="{ribbon.name} ribbon"
  >
    <path class="tails" d="M-7 5l-4 14 5-2 3 4 3-11 3 11 3-4 5 2-4-14Z"/>
    <path d={frill}/>
    <circle r="6"/>
  </svg>
}
