// What tips and suppliers ask for soil, and what it costs to carry.
import ./soil { SoilType }

// A tip's fee or a supplier's price, for one loose cubic metre.
pub type Price = Decimal(2) where 0 <= it <= 10_000

pub type Fees = Map<SoilType, Price>

// The cost of carrying one loose cubic metre for a kilometre.
pub type Rate = Decimal(2) where 0.01 <= it <= 100
