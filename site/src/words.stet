// How the screens put the desk's values into words.
import locale
import ../../share/money { Money, currency }
import ../../src/deciding { Case }
import ../../src/invoice { InvoiceStage }
import ../../src/invoices { Signature }
import ../../src/referral { Referral }
import ../../src/request { Stage }
import ../../src/roles { Role }
import ../../src/summary { Summary }

pub fn amount(value: Money) -> Text { locale.money(value, currency) }

pub table role(of: Role) -> Str {
  :employee => "Employee"
  :buyer    => "Buyer"
  :director => "Finance director"
}

pub table stage(of: Stage) -> Str {
  :waiting   => "Waiting"
  :approved  => "Approved"
  :refused   => "Refused"
  :withdrawn => "Withdrawn"
  :canceled  => "Canceled"
}

pub table invoice_stage(of: InvoiceStage) -> Str {
  :waiting  => "Waiting"
  :accepted => "Accepted"
  :rejected => "Rejected"
  :voided   => "Voided"
}

// As in "Approved by Bea on Mar 1, 2027."
pub fn outcome(request: Summary) -> Text {
  who = request.decider else request.asker
  at = request.settled_at else request.asked_at
  "{stage(request.stage)} by {who} on {locale.moment_date(at)}."
}

// As in "Accepted by Bea on Mar 1, 2027."
pub fn signed(verb: Str, signature: Signature) -> Text {
  "{verb} by {signature.by} on {locale.moment_date(signature.at)}."
}

// As in "$125.00 under the limit".
pub fn margin(total: Money, limit: Money) -> Text {
  if total == limit { return "Exactly at the limit" }
  if total > limit {
    "{amount(total - limit)} over the limit"
  } else {
    "{amount(limit - total)} under the limit"
  }
}

// Why a request needs a director, apart from what its own total shows.
pub fn reasons(referral: Referral, case: Case, lookalikes: Str) -> List<Text> {
  var sentences = List<Text>()
  if referral.with_lookalikes is some(sum) and sum > case.total {
    sentences.push("With {lookalikes}, it makes {amount(sum)}, which is {margin(sum, case.limit)}.")
  }

  if referral.held_until is some(end) {
    sentences.push(
      "Its asker loosened the rules, so it needs another director until {locale.date_time(end)}."
    )
  }

  sentences
}
