// A job, as the roofer writes it down: who it's for, what goes on the roof, and the roof's planes.
import json { Json }
import smtp
import ./money { Price }
import ./roof

// Text that can stand in a line of an email or a terminal.
pub type Line = Text
  where not it.is_blank(), "can't be blank",
    not it.chars.any(char => char.is_unsafe_to_print()), "can't have control characters"

pub type Email = Text where smtp.Address.parse(it) is not none, "must be one email address"
pub type Positive = Int where it >= 1
pub type Planes = List<roof.Plane> where it.size > 0, "must have at least one plane"

pub data Contact is Json { name: Line, email: Email }
pub data Shingles is Json { sku: Line }
pub data Underlayment is Json { sku: Line, squares_per_roll: Positive }

pub type Feet = Decimal(2)
pub type Length = Feet where it > 0, "must be more than 0"

// Another material, which is either counted or measured.
pub data Accessory {
  name: Line,
  sku: Line,
  quantity: Positive? = none,
  feet: Length? = none,
  feet_per_unit: Length? = none,
}
  where (quantity is none) != (feet is none) and (feet is none) == (feet_per_unit is none),
    "needs either a quantity, or both feet and feet_per_unit"

pub Accessory is Json { null_is_none = false }

// Other work, which has a fixed amount or a rate for each square.
pub data Charge { name: Line, amount: Price? = none, per_square: Price? = none }
  where (amount is none) != (per_square is none), "needs either an amount or a per_square"

pub Charge is Json { null_is_none = false }

pub type TaxPercent = Decimal(3) where 0 <= it <= 100, "must be 0 to 100"
pub type Discount = Decimal(2) where 0 <= it <= 100, "must be 0 to 100"

pub data Job is Json {
  homeowner: Contact,
  address: Line,
  shingles: Shingles,
  underlayment: Underlayment,
  planes: Planes,
  accessories: List<Accessory> = [],
  charges: List<Charge> = [],
  tax_percent: TaxPercent = 0,
  discount_percent: Discount = 0,
} where shingles.sku != underlayment.sku, "shingles and underlayment need different SKUs"
