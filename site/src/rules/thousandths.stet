// The numbers that she types are kept to three decimals, so that the rules about them are exact.

pub type Thousandths = Decimal(3)

pub fn thousandths(number: F64) -> Thousandths {
  Thousandths.units((number * 1000.0).round().to_int_clamped())
}

// This is none if rounding would change the number by over 0.1%.
pub fn close_thousandths(number: F64) -> Thousandths? {
  kept = thousandths(number)
  if (to_float(kept) - number).abs() <= number.abs() / 1000.0 { kept } else { none }
}

pub fn to_float(number: Thousandths) -> F64 { F64(number.units) / 1000.0 }
