// Reads printed receipts back, so that tests can check what a customer sees.
import ./money { Money }

pub data Row { label: Text, amount: Money }

pub data PrintedVoucher {
  label: Text,
  paid: Money,
  spent: List<Row> = [],  // its "for" rows
  unused: Money = 0,
  lost: Money = 0,
  handed_back: Money = 0,
}

// Payments are printed as negative amounts, but are positive here.
pub data PrintedReceipt {
  goods: List<Row> = [],
  total: Money = 0,
  vouchers: List<PrintedVoucher> = [],
  cards: List<Row> = [],
  minimums: List<(Size, Money)> = [],  // each `minimum charge` row, and which card it's beneath
  others_first: List<Size> = [],       // the cards that have `other cards went first` beneath them
  rounding: Money = 0,
  cash: Money = 0,
  change: Money = 0,
  left_to_pay: Money = 0,
}

pub fn read_amount(text: Str) -> Money { Money.read(text) else panic("an amount is printed here") }

// Several rows can have the same label.
pub fn amount_for(rows: [Row], label: Str) -> Money {
  rows.filter(row => row.label == label).sum(row => row.amount)
}

// What the vouchers leave of the goods that have this label.
pub fn PrintedReceipt.unpaid(self, label: Str) -> Money {
  amount_for(@goods, label) - @vouchers.sum(voucher => amount_for(voucher.spent, label))
}

// What comes out of the customer's own pocket, now or later.
pub fn PrintedReceipt.cost(self) -> Money {
  @cards.sum(row => row.amount) + @cash - @change + @left_to_pay
}

pub fn PrintedReceipt.used_up(self) -> Money {
  @vouchers.sum(voucher => voucher.paid + voucher.lost)
}

fn PrintedReceipt.add(edit self, line: Str) {
  if line == "    other cards went first" {
    @others_first.push(@cards.size - 1)
    return
  }

  (padded, some(last)) = line.cut_last(' ') else panic("a row ends with an amount")
  label = padded.trim()
  amount = read_amount(last)
  if line.starts_with("    minimum charge ") {
    @minimums.push((@cards.size - 1, amount))
    return
  }

  if line.starts_with("    ") {
    edit voucher = @vouchers[@vouchers.size - 1]
    if amount == 0 { panic("a voucher's rows are left out at 0.00") }
    match label {
      "unused" => voucher.unused += amount
      "lost" => voucher.lost += amount
      "handed back" => voucher.handed_back += amount
      else => {
        goods = label.strip_prefix("for ") else panic("a voucher has only these kinds of row")
        voucher.spent.push(Row { label: goods, amount })
      }
    }

    return
  }

  match label {
    "Total" => @total += amount
    "Cash rounding" => @rounding += amount
    "Cash" => @cash -= amount
    "Change" => @change += amount
    "Left to pay" => @left_to_pay += amount
    _ if label.starts_with("Voucher ") => @vouchers.push(PrintedVoucher { label, paid: -amount })
    _ if label.starts_with("Card ") => @cards.push(Row { label, amount: -amount })
    else => @goods.push(Row { label, amount })
  }
}

fn read_receipt(text: Str, title: Str) -> PrintedReceipt {
  (_, some(rest)) = text.cut_text("\n{title}\n") else panic("both receipts are printed")
  var receipt = PrintedReceipt {}
  for line in rest.lines() {
    if line.is_empty() { break }
    receipt.add(line)
  }

  receipt
}

// Returns the first basket's old receipt and its new one.
pub fn read_receipts(text: Str) -> (PrintedReceipt, PrintedReceipt) {
  (read_receipt(text, "Old receipt"), read_receipt(text, "New receipt"))
}
