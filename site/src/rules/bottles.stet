// Each press that caught any apples bottles a blend of its own.
import ./blends { Blend }
import ./harvest { Harvest }
import ./plots { Plot }

pub data Bottle { press: Plot, blend: Blend }

// They're in the order of their presses, from left to right.
pub fn bottles_of(harvest: Harvest) -> List<Bottle> {
  claim result.size == harvest.pressed.size
  claim every press, apples in harvest.pressed {
    result.has(Bottle { press, blend: Blend.of(apples) })
  }

  bottles = harvest.pressed.map((press, apples) => Bottle { press, blend: Blend.of(apples) })
  bottles.sorted_by(bottle => (bottle.press.column, bottle.press.row))
}
