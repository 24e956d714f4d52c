// The register's older module. old_register.c answers the port.
import ./basket { Item, Line }

// The basket's total doesn't fit in a 64-bit count of cents.
pub data TotalTooLarge {}

pub port OldRegister {
  // Returns a line for each item, in the same order.
  price(items: [Item]) readonly -> List<Line> fails TotalTooLarge
}
