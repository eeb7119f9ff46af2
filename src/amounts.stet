// Money and measures. All are exact decimals, and the ranged ones are what a request may hold.

pub type Pesos = Decimal(2)
pub type Amount = Pesos where 0 <= it <= 1_000_000_000
pub type Price = Pesos where 0 < it <= 1_000_000_000

// Servings of a dish. A platter may hold a fraction of one.
pub type Portions = Decimal(2)
pub type PartPortions = Portions where 0 < it <= 100

// Of an ingredient, in its own unit: kilos, liters or pieces.
pub type Quantity = Decimal(3)
pub type LotQuantity = Quantity where 0 < it <= 100_000
pub type PlateQuantity = Quantity where 0 < it <= 1_000
