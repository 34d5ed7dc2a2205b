// An apple, drawn large enough to have a stalk and a leaf.
import ../rules/varieties { Variety }

pub view AppleShape(variety: Variety) {
  <g class="apple is-{variety.name}">
    <path class="skin" d="M0-6C5-10 11-6 10 1 9 8 4 11 0 9-4 11-9 8-10 1-11-6-5-10 0-6Z"/>
    <path fill="#3f7a36" d="M0-6q1-7 7-6-1 6-7 6Z"/>
    <path class="shine" d="M-6.5 0q0-4 3-4"/>
  </g>
}

pub view AppleIcon(variety: Variety) {
  <svg class="apple-icon" viewBox="-12 -13 24 24" aria-hidden="true">
    <AppleShape variety={variety}/>
  </svg>
}
