// A fryer's oil carries whatever has been fried in it, until the oil is changed.
import bitset { BitSet }
import ./exposure { Exposure }
import ./ingredient { Number }

pub type FryerNumber = Int where 1 <= it <= 12

// `oil` leaves out what the open menus fry, which each trace works out again.
pub data Fryer { filled_at: Moment, oil: Exposure }

pub fn Fryer.new(oil: Number, filled_at: Moment) -> Fryer {
  Fryer { filled_at, oil: Exposure { ingredients: BitSet.of([oil]) } }
}
