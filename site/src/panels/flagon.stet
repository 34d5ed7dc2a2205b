// A bottle of cider, with its label.
import ../rules/blends { Blend }
import ../rules/bottles { Bottle }
import ../rules/naming { frame_of, name_of, tasting_note }
import ../rules/plots { Plot }
import ../rules/varieties { Taste, Variety }
import ../scene/fruit { AppleIcon, AppleShape }
import ../scene/shapes { seed_spot }

// `customers` says whom each press's bottle is for, if anyone.
pub view Shelf(origin: Str, bottles: List<Bottle>, customers: Map<Plot, Text> = Map()) {
  <div class="shelf">
    for bottle in bottles key bottle.press.name() {
      <Flagon origin={origin} bottle={bottle} customer={customers.get(bottle.press)}/>
    }
  </div>
}

view Flagon(origin: Str, bottle: Bottle, customer: Text?) {
  // Sharp apples make a cider paler and greener, and bitter ones make it darker and redder.
  live paleness = share_of(bottle.blend, :sharp) - share_of(bottle.blend, :bitter)

  <article
    class="flagon is-{bottle.blend.taste().name} from-{bottle.press.name()}"
    style.--cider="hsl({38.0 + 16.0 * @paleness} 72% {47.0 + 15.0 * @paleness}%)"
  >
    <svg class="neck" viewBox="0 0 240 130" aria-hidden="true">
      <circle class="handle" cx="160" cy="60" r="23"/>
      <rect x="105" width="30" height="24" rx="5" fill="#c9a070"/>
      <path class="glass" d="M0 131C0 76 100 88 100 46V22h40v24C140 88 240 76 240 131Z"/>
      <rect class="seal" x="95" y="15" width="50" height="22" rx="6"/>
      <path class="glint" d="M22 118C36 94 92 92 106 66"/>
    </svg>
    if customer is some(name) { <p class="customer"><small>"Sold to "</small> {name}</p> }
    <div class="belly">
      <Label origin={origin} press={bottle.press.name()} blend={bottle.blend}/>
    </div>
  </article>
}

fn share_of(blend: Blend, taste: Taste) -> F64 {
  F64(blend.count_tasting(taste)) / F64(blend.size())
}

view Label(origin: Str, press: Str, blend: Blend) {
  <div class="label frame-{frame_of(blend).name}">
    <Emblem blend={blend}/>
    <h3>{name_of(blend)}</h3>
    <p class="taste">"{blend.taste().title} cider"</p>
    <p class="tasting-note">{tasting_note(blend)}</p>
    <ul class="lots">
      for variety in Variety.all key variety.name { <Lots blend={blend} variety={variety}/> }
    </ul>
    <p class="total">"{blend.size().with_noun("apple", "apples")}, pressed at {press}"</p>
    <p class="origin">{origin}</p>
  </div>
}

// One variety's total, and the trees that it came from.
view Lots(blend: Blend, variety: Variety) {
  lots = blend.lots.filter(lot => lot.variety == variety)

  if lots.is_empty() { return }

  <li>
    <AppleIcon variety={variety}/>
    <span>"{blend.count_of(variety)} {variety.title} "</span>
    if lots is [only] {
      <small>"from {only.tree.name()}"</small>
    } else {
      <span class="trees">
        for lot in lots key lot.tree.name() { <small>"{lot.count} from {lot.tree.name()} "</small> }
      </span>
    }
  </li>
}

// A wreath of the very apples that are in the bottle.
view Emblem(blend: Blend) {
  live apples = blend.lots.flat_map(lot => List.filled(lot.count, lot.variety))
  live radius = 13.0 * F64(@apples.size).sqrt() + 18.0

  <svg
    class="emblem"
    viewBox="{-@radius} {-@radius} {2.0 * @radius} {2.0 * @radius}"
    aria-hidden="true"
  >
    <circle class="rays" r={@radius * 0.95} pathLength="96" stroke-width={@radius * 0.1}/>
    for i, variety in @apples key i {
      <g transform="translate({seed_spot(i, 13.0).svg()}) rotate({i * 47 % 60 - 30})">
        <AppleShape variety={variety}/>
      </g>
    }
  </svg>
}
