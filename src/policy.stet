// The limit and the rolling period, which a finance director sets.
import calls { Edit }
import server/backend { Staff, Tx }
import ../share/money { Amount }
import ./loosening
import ./state { State }

pub type Days = Int where 1 <= it <= 366, "Choose a period from 1 to 366 days."

pub data Policy { limit: Amount, period_days: Days }

pub const first_policy = Policy { limit: 1_000, period_days: 30 }

pub fn Policy.period(self) -> Duration { 24h * @period_days }

// The policy as the page has it.
pub data Terms { limit: Amount, period_days: Days }

pub fn Policy.terms(self) -> Terms { Terms { limit: @limit, period_days: @period_days } }

export query current(_: Staff, db: State) -> Terms { db.policy.terms() }

export mutation update(_: Staff, edit db: State, edit tx: Tx, change: Edit<Terms>) -> Terms {
  terms = change.over(db.policy.terms())
  if terms.limit > db.policy.limit or terms.period_days < db.policy.period_days {
    loosening.record(edit db, tx)
  }

  db.policy = Policy { limit: terms.limit, period_days: terms.period_days }
  terms
}
