// The work that's left on a site, and the trips that a plan does it with. Amounts are whole
// compacted cubic metres, at both ends of a trip.
import ./layout { Area }
import ./soil { Factors }

pub data Source { area: Area, factors: Factors, available: u32 }
pub data Need { area: Area, wanted: u32 }

// `source` and `need` are positions in their lists.
pub data Haul { source: Size, need: Size, amount: u32 }

// `supplier` is a position in the market's list.
pub data Order { supplier: Size, amount: u32 }

pub fn Need.takes_from(self, area: Area) -> Bool { layout.trip_refusal(area, @area) is none }
