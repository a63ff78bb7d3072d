// A request with its invoices, and what it costs.
import ../share/money { Amount, Money }
import ./invoice { Excess, Invoice }
import ./keys { key_of_number }
import ./request { Request }
import ./state { State, unsealed }

// The invoices are by id, which puts them in the order that they were recorded.
pub data Bill { request: Request, invoices: Map<Text, Invoice> }

pub fn Bill.new(db: State, request_id: Text, request: Request) -> Bill {
  // The rules and the code that they check both use a Bill, so only this file's claims would notice
  // a slip in one.
  claim identical(result.request, request)
  claim every id: Text {
    result.invoices.has(id) == (db.invoice(id)?.request_id == request_id)
  }

  claim every id, invoice in result.invoices { identical(db.invoice(id), some(invoice)) }

  rows = db.invoices.all_with_key(it => it.request, request_id).to_list()
  Bill { request, invoices: Map.of(rows, row => (row.0, unsealed(row.1))) }
}

// The sum of its accepted invoices.
pub fn Bill.invoiced(self) -> Money {
  claim result.units
    == @invoices.values().filter(it => it.status is :accepted(_)).sum(it => it.amount.units)

  Money.units(@invoices.values()
    .sum(it => if it.status is :accepted(_) { it.amount.units } else { 0 }))
}

pub fn Bill.cost(self) -> Money { max(Money(@request.amount), @invoiced()) }

// What one more invoice would add to its cost.
pub fn Bill.excess_of(self, amount: Amount) -> Excess {
  spec approved = @request.amount.units
  spec billed = @invoiced().units
  claim result.units == max(approved, billed + amount.units) - max(approved, billed)

  // An invoice is never free once the approved amount is used up, and never adds more than itself.
  claim (result == 0) == (billed + amount.units <= approved) and result <= amount

  raised = @invoiced() + amount
  if raised > @cost() { raised - @cost() } else { 0 }
}

// How much of its cost has left a period that begins at `since`. An overrun is weighed with this,
// or else a late invoice would get a limit of its own.
pub fn Bill.lapsed(self, since: Moment) -> Money {
  // With what's still in the period, it's all that was approved or accepted, each once.
  claim result.units + @cents_after(since)
    == @request.amount.units + @invoices.values()
      .sum(it => if it.status is :accepted(some(_)) { it.excess.units } else { 0 })

  approved = if @request.is_approved_after(since) { 0 } else { @request.amount.units }
  excesses = @invoices.values().sum(it => {
    if it.excess_accepted_at() is some(at) and at <= since { it.excess.units } else { 0 }
  })

  Money.units(approved + excesses)
}

spec fn Bill.cents_after(self, since: Moment) -> Int {
  @invoices.values().sum(it => if it.has_excess_after(since) { it.excess.units } else { 0 })
    + if @request.is_approved_after(since) { @request.amount.units } else { 0 }
}

pub fn Bill.has_waiting(self) -> Bool { @invoices.any((_, it) => it.status is :waiting) }

pub fn Bill.has_accepted_or_waiting(self) -> Bool {
  claim result != @invoices.all((_, it) => it.status is :rejected(_, _) | :voided(_, _))

  @invoices.any((_, it) => it.is_accepted_or_waiting())
}

// The latest invoice that's still accepted, unless one is waiting. Voiding any other would change
// what a later one adds to the cost.
pub fn Bill.voidable_id(self) -> Text? {
  claim if result is some(latest) {
    @invoices.get(latest)?.status is some(:accepted(_)) and every id, it in @invoices {
      it.status is not :waiting and (id <= latest or it.status is not :accepted(_))
    }
  }

  if @has_waiting() { return none }
  @invoices.filter((_, it) => it.status is :accepted(_)).keys().max()
}

pub fn Bill.has_number(self, number: Str) -> Bool {
  key = key_of_number(number)
  @invoices.any((_, it) => it.is_accepted_or_waiting() and key_of_number(it.number) == key)
}
