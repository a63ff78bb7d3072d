// How the screens put the desk's values into words.
import locale
import ../../share/money { Money, currency }
import ../../src/roles { Role }

pub fn amount(value: Money) -> Text { locale.money(value, currency) }

pub table role(of: Role) -> Str {
  :employee => "Employee"
  :buyer    => "Buyer"
  :director => "Finance director"
}
