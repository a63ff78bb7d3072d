// Amounts of money, which are exact to the cent.

// The one currency that the office buys in. Changing it relabels saved amounts, and doesn't convert
// them.
pub const currency = "USD"

// What American English puts in front of an amount of it. The ledger's search needs this, since
// only the page can format money.
pub const currency_sign = "$"

pub type Money = Decimal(2)

// The upper bound keeps a total far from overflowing.
pub type Amount = Money where 0 < it <= 1_000_000_000, "Enter an amount from 0.01 to 1,000,000,000."
