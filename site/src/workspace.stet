// The page's state: the design, and all that follows from it.
import ./design { Design }
import ./examples { first_design }
import ./pipework { build }
import ./review { review_plant }
import ./sheet { Sheet }

pub var design = first_design

pub live plant = build(@design)
pub live sheet = Sheet(@design)
pub live review = review_plant(@plant)

pub fn change(make_change: fn(edit Design)) { make_change(edit @design) }
