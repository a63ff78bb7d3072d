// A bar that lays amounts end to end, against a mark at the limit.
import ../../share/money { Money }
import ./words

// `approved` are drawn solid, and `asked` is hatched.
pub view Meter(approved: List<Money>, asked: Money, limit: Money) {
  live total = approved.sum(amount => amount) + asked

  // The mark stays in one place unless the bar needs more room, so that bars can be compared.
  live full_width = max(@total.units, limit.units * 5 / 4)

  fn percent(amount: Money) -> F64 { F64(amount.units) * 100.0 / F64(@full_width) }

  <div
    class="meter"
    class.over={@total > limit}
    role="img"
    aria-label="{words.amount(@total)} against a limit of {words.amount(limit)}"
  >
    for i, amount in approved if amount > 0 key i {
      <span class="approved" style.width="{percent(amount)}%"></span>
    }
    if asked > 0 { <span class="asked" style.width="{percent(asked)}%"></span> }
    <span class="mark" style.inset-inline-start="{percent(limit)}%"></span>
  </div>
}
