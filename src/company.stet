// The roofer's own details, which are the same from one job to the next.
import json { Json }
import ./job { Contact, Positive }
import ./money { Price }

pub type Percent = Decimal(2)
pub type Markup = Percent where it >= 0, "can't be negative"

pub data Company is Json {
  sender: Contact,
  labor_per_square: Price,
  hold_days: Positive = 3,
  markup_percent: Markup = 0,
}
