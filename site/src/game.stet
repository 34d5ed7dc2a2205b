// The hill that's being played, and all that follows from what's planted on it.
import ./rules/hills { Hill, first_plan }

pub var hill = Hill.home_farm

pub live plan = first_plan(@hill)
pub live orchard = @plan.orchard()
