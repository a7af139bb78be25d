// The quantities that the desk enters. Each is exact, and its limits are wide enough for any tanker
// afloat, so they only turn away slips of the keyboard.

pub type Tenths = Decimal(1)
pub type Hundredths = Decimal(2)
pub type Usd = Decimal(2)

pub const min_fuel_price = 100
pub const max_fuel_price = 2000

// Tells one ship, port, voyage or weighting from the others of its kind.
pub type Id = Int where 0 <= it <= 1 << 50

pub type Name = Text where not it.is_blank() and it.size <= 80, "Give a short name."
pub type Tonnes = Int where 1 <= it <= 600_000, "Enter 1 to 600,000 tonnes."
pub type Knots = Tenths where 5 <= it <= 25, "Enter 5 to 25 knots."
pub type TonnesADay = Tenths where 0 <= it <= 200, "Enter 0 to 200 tonnes a day."
pub type Draught = Tenths where 2 <= it <= 35, "Enter 2 to 35 metres."
pub type Length = Int where 40 <= it <= 500, "Enter 40 to 500 metres."
pub type Miles = Int where 1 <= it <= 20_000, "Enter 1 to 20,000 nautical miles."
pub type PortDays = Tenths where 1 <= it <= 60, "Enter 1 to 60 days."
pub type FreightRate = Usd where 0 <= it <= 500, "Enter $0 to $500 a tonne."
pub type Dues = Int where 0 <= it <= 10_000_000, "Enter $0 to $10,000,000."

// In dollars a tonne.
pub type FuelPrice = Int where min_fuel_price <= it <= max_fuel_price, "Enter $100 to $2,000."

// It's negative if the pool made a loss.
pub type Earnings = Usd
  where -1_000_000_000_000 <= it <= 1_000_000_000_000, "Enter a trillion dollars at most."

// A ship's payout or adjustment. The largest adjustment turns the greatest loss into the greatest
// gain.
pub type Amount = Usd where -2_000_000_000_000 <= it <= 2_000_000_000_000
