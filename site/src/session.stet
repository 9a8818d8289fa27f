// The page's state, and everything that a person can do to it.
import ./caravan { Caravan }
import ./loads

pub var caravan = Caravan(loads.opening_tune())
