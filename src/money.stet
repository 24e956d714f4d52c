// Sums of money, exact to the cent.

pub type Money = Decimal(2)
pub type Amount = Money where it >= 0
