// Amounts of money, in the business's currency.

pub type Money = Decimal(2)
pub type Price = Money where 0 <= it <= 9_999, "Enter an amount from 0 to 9,999."

pub table Currency | code: Str | label: Str {
  usd              | "USD"     | "US dollars"
  cad              | "CAD"     | "Canadian dollars"
  gbp              | "GBP"     | "Pounds"
  eur              | "EUR"     | "Euros"
  aud              | "AUD"     | "Australian dollars"
  nzd              | "NZD"     | "New Zealand dollars"
}
