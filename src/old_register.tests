// These tests call the real C code.
import ./money { Amount, Money }
import ./samples { DrawnBasket, bread, dairy, grocery, milk, share }

fn milk_item(price: Amount) -> Item { samples.item("Milk", "dairy", price) }

fn amount_of(item: Item) -> Amount { price([item])[0].amount }

test "a line keeps its item's name, category and quantity" {
  expect OldRegister.price([Item { ..milk_item(1.25), quantity: 3 }])
    == [Line { name: "Milk", category: "dairy", quantity: 3, amount: 3.75 }]
  expect OldRegister.price([]).is_empty()
}

test "tax is charged on the discounted price" {
  expect amount_of(Item { ..milk_item(10.00), percent_off: 25, tax_percent: 8.875 }) == 8.17
  expect amount_of(Item { ..milk_item(10.00), percent_off: 100, tax_percent: 8.875 }) == 0
}

test "half a cent of discount or tax goes up, once for the whole line" {
  expect amount_of(Item { ..milk_item(0.10), percent_off: 5 }) == 0.09
  expect amount_of(Item { ..milk_item(0.10), tax_percent: 5 }) == 0.11
  expect amount_of(Item { ..milk_item(0.10), tax_percent: 4.999 }) == 0.10
  expect amount_of(Item { ..milk_item(0.10), tax_percent: 5, quantity: 2 }) == 0.21
}

test "a total that doesn't fit is refused" {
  most = milk_item(Money.units(Int.max_value()))
  expect amount_of(most) == most.price
  expect OldRegister.price([most, milk_item(0.01)]) fails TotalTooLarge {}
  expect OldRegister.price([Item { ..most, quantity: Int.max_value() }]) fails TotalTooLarge {}
  expect OldRegister.price([Item { ..most, tax_percent: 0.001 }]) fails TotalTooLarge {}
}

type TypicalTaxRate = basket.TaxRate where it <= 200

test "pricing agrees with decimal arithmetic" (
  cents: u32,
  extra: u8,
  percent_off: basket.Discount,
  tax_percent: TypicalTaxRate,
) {
  quantity = Int(extra) + 1
  gross = Money.units(cents * quantity)
  net = gross - (gross.mul_div(percent_off.units, 100_000, :half_up) else panic("it fits"))
  tax = net.mul_div(tax_percent.units, 100_000, :half_up) else panic("it fits")
  expect amount_of(Item { ..milk_item(Money.units(cents)), quantity, percent_off, tax_percent })
    == net + tax
}

test "a voucher runs on from one line to the next, until it's spent" {
  expect OldRegister.apply_vouchers([milk(3), bread(4), milk(1)], [grocery(5)])
    == [share(0, 0, 3), share(0, 1, 2)]
  expect OldRegister.apply_vouchers([], [grocery(5)]).is_empty()
}

test "a voucher skips what it excludes or doesn't cover" {
  expect OldRegister.apply_vouchers([bread(4), milk(3)], [dairy(5)]) == [share(0, 1, 3)]
  no_milk = Voucher { ..grocery(5), excludes: ["Milk"] }
  expect OldRegister.apply_vouchers([milk(3), bread(4)], [no_milk]) == [share(0, 1, 4)]
}

test "a category is compared whole, past any zero byte" {
  lines = [samples.line("Beer", "dairy\0beer", 3), samples.line("Beer", "dair", 3)]
  expect OldRegister.apply_vouchers(lines, [dairy(5)]).is_empty()
}

test "the order of scanning changes what vouchers pay" {
  lines = [milk(3), bread(3)]
  expect OldRegister.apply_vouchers(lines, [grocery(3), dairy(3)]) == [share(0, 0, 3)]
  expect OldRegister.apply_vouchers(lines, [dairy(3), grocery(3)])
    == [share(0, 0, 3), share(1, 1, 3)]
}

// The check panics if it disagrees, so it has to agree on all that the input allows.
test "the C module's line for any item passes the check" (any_item: Item) {
  lines = OldRegister.price([any_item]) catch _ { return }
  expect pricing.agrees(lines, [any_item])
}

test "the largest lines pass the check" {
  most = milk_item(Money.units(Int.max_value()))
  highest_tax = basket.Percent.units(Int.max_value())
  expect price([most])[0].amount == most.price
  expect price([Item { ..most, percent_off: 50, tax_percent: 100 }])[0].amount == most.price - 0.01
  expect price([Item { ..most, percent_off: 100, tax_percent: highest_tax }])[0].amount == 0
  expect price([Item { ..milk_item(0.01), tax_percent: highest_tax }])[0].amount == 922337203685.49
}

// A slow model: each cent of each voucher goes to the first line that can still take it.
fn spend_cent_by_cent(lines: [Line], vouchers: [Voucher]) -> List<Share> {
  var owed = copy lines, cents = Map<(Size, Size), Int>()
  for at, voucher in vouchers {
    for _ in 0..voucher.value.units {
      first = owed.find_where(line => {
        line.amount > 0
          and voucher.covers.has(line.category)
          and not voucher.excludes.has(line.name)
      }) else break

      owed[first].amount -= 0.01
      cents.increment((at, first))
    }
  }

  cents.map((pair, count) => share(pair.0, pair.1, Money.units(count)))
}

fn check_order_scanned(drawn: DrawnBasket) {
  sale = drawn.basket()
  lines = price(sale.items)
  expect spend_in_order(lines, sale.vouchers).shares == spend_cent_by_cent(lines, sale.vouchers)
}

test "vouchers are spent in the order scanned" (drawn: DrawnBasket) { check_order_scanned(drawn) }

test "vouchers are spent in the order scanned when they only just cover the basket" {
  for drawn in samples.close_baskets(300) { check_order_scanned(drawn) }
}
