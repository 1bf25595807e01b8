// Amounts of money, and how people write them.

pub type Usd = Decimal(2)

pub type Amount = Usd where 0 <= it <= 1_000_000, "Enter a price from $0 to $1,000,000."

// Reads "1250", "1,250.50" or "$1,250". A comma has to separate thousands, so that "12,50" is
// refused and not taken for $1,250.
pub fn read_amount(typed: Str) -> Amount? {
  text = typed.trim()
  (whole, cents) = (text.strip_prefix("$") else text).cut('.')
  count = try whole.replace(",", "").parse_digits(10)
  if whole.has(',') and whole != count.with_commas() { return none }

  fraction = cents else ""
  if fraction.size > 2 or not fraction.bytes.all(digit => digit.is_digit()) { return none }
  Amount.of(try Usd.read("{count}.{fraction}"))
}

// Writes an amount as it would be typed, with cents only if it has any.
pub fn digits(amount: Usd) -> Text {
  text = amount.text().with_commas()
  Text(text.strip_suffix(".00") else text)
}

pub fn dollars(amount: Usd) -> Text { "${digits(amount)}" }
