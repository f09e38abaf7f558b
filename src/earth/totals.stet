// What all of a site's loads add up to, in loose volume.
import ./layout { Area }
import ./soil { LoadVolume, Volume }

pub type Totals {
  pub readonly load_count: Int = 0,
  pub readonly hauled: Volume = 0,
  pub readonly excavated: Volume = 0,
  pub readonly bought: Volume = 0,
  pub readonly stockpiled: Volume = 0,  // what went into piles, less what came out
  pub readonly placed: Volume = 0,
  pub readonly disposed: Volume = 0,
}
  // All that was dug or bought is somewhere, and only once.
  claim @excavated + @bought == @stockpiled + @placed + @disposed

pub fn Totals.new() -> Totals { Totals {} }

pub fn Totals.after_trip(self, from: Area, to: Area, loose: LoadVolume) -> Totals {
  claim result.load_count == @load_count + 1 and result.hauled == @hauled + loose
  claim result.excavated
    == if from.purpose is :excavation(_, _) { @excavated + loose } else { @excavated }

  var totals = self
  totals.load_count += 1
  totals.hauled += loose
  match from.purpose {
    :excavation(_, _) => totals.excavated += loose
    :supplier(_, _) => totals.bought += loose
    :stockpile(_) => totals.stockpiled -= loose
    :fill(_, _) | :tip(_, _) => panic("a load from a fill or a tip is refused")
  }

  match to.purpose {
    :stockpile(_) => totals.stockpiled += loose
    :fill(_, _) => totals.placed += loose
    :tip(_, _) => totals.disposed += loose
    :excavation(_, _) | :supplier(_, _) => panic("a load to an excavation or a supplier is refused")
  }

  totals
}

// A stop at a stockpile adds a trip to the hauling, and changes no other total.
// It's only here to be proved.
pub fn stockpile_only_adds_hauling(
  start: Totals,
  from: Area,
  pile: Area,
  to: Area,
  loose: LoadVolume,
) -> Bool {
  require pile.purpose is :stockpile(_)

  claim result

  direct = start.after_trip(from, to, loose)
  by_pile = start.after_trip(from, pile, loose).after_trip(pile, to, loose)
  by_pile == Totals { ..direct, load_count: direct.load_count + 1, hauled: direct.hauled + loose }
}

// A load that's allowed reaches neither of the panics in `after_trip`, which would stop every
// report on its site. It's only here to be proved.
pub fn allowed_trip_can_be_counted(from: Area, to: Area, loose: LoadVolume) -> Totals {
  require layout.trip_refusal(from, to) is none

  claim never panics

  Totals().after_trip(from, to, loose)
}
