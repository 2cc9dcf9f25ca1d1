// A fryer's oil carries whatever has been fried in it, until the oil is changed.
import bitset { BitSet }
import ./exposure { Exposure }
import ./ingredient { Number }

pub type FryerNumber = Int where 1 <= it <= 12

// `oil` leaves out what the open menus fry, which each trace works out again.
pub data Fryer { filled_at: Moment, oil: Exposure }

pub fn Fryer.new(oil: Number, filled_at: Moment) -> Fryer {
  Fryer { filled_at, oil: Exposure { ingredients: BitSet.of([oil]) } }
}

// The ingredients that one meal puts into each fryer.
pub type Frying = Map<FryerNumber, BitSet>

pub spec fn puts_in(fried: Frying, fryer: FryerNumber, number: Int) -> Bool {
  fried.get(fryer) is some(food) and food.has(number)
}

pub spec fn includes_frying(fried: Frying, other: Frying) -> Bool {
  every fryer: FryerNumber {
    every number: Int {
      if puts_in(other, fryer, number) { puts_in(fried, fryer, number) }
    }
  }
}

pub fn put_in(edit fried: Frying, fryer: FryerNumber, food: BitSet) {
  claim includes_frying(fried, old fried)
  claim every number: Int {
    if food.has(number) { puts_in(fried, fryer, number) }
  }

  fried.get_or_insert(fryer, BitSet.new()).add_all(food)
}
