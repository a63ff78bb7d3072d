// A request with its invoices, and what it costs.
import ../share/money { Amount, Money }
import ./invoice { Excess, Invoice, number_key }
import ./request { Request }
import ./state { State, unsealed }

// The invoices are by id, which puts them in the order that they were recorded.
pub data Bill { request: Request, invoices: Map<Text, Invoice> }

pub fn Bill.new(db: State, request_id: Text, request: Request) -> Bill {
  rows = db.invoices.all_with_key(it => it.request, request_id).to_list()
  Bill { request, invoices: Map.of(rows, row => (row.0, unsealed(row.1))) }
}

// The sum of its accepted invoices.
pub fn Bill.invoiced(self) -> Money {
  Money.units(@invoices.values().sum(it => if it.status is :accepted(_) { it.amount.units } else { 0 }))
}

pub fn Bill.cost(self) -> Money { max(Money(@request.amount), @invoiced()) }

// What one more invoice would add to its cost.
pub fn Bill.excess_of(self, amount: Amount) -> Excess {
  raised = @invoiced() + amount
  if raised > @cost() { raised - @cost() } else { 0 }
}

// How much of its cost has left a period that begins at `since`. An overrun is weighed with this,
// or else a late invoice would get a limit of its own.
pub fn Bill.lapsed(self, since: Moment) -> Money {
  approved = if @request.is_approved_after(since) { 0 } else { @request.amount.units }
  excesses = @invoices.values().sum(it => {
    if it.excess_accepted_at() is some(at) and at <= since { it.excess.units } else { 0 }
  })

  Money.units(approved + excesses)
}

pub fn Bill.has_waiting(self) -> Bool { @invoices.any((_, it) => it.status is :waiting) }

// Whether any invoice is accepted or waiting.
pub fn Bill.has_standing(self) -> Bool { @invoices.any((_, it) => it.stands()) }

// The latest invoice that's still accepted, unless one is waiting. Voiding any other would change
// what a later one adds to the cost.
pub fn Bill.voidable_id(self) -> Text? {
  if @has_waiting() { return none }
  @invoices.filter((_, it) => it.status is :accepted(_)).keys().max()
}

pub fn Bill.has_number(self, number: Str) -> Bool {
  key = number_key(number)
  @invoices.any((_, it) => it.stands() and number_key(it.number) == key)
}
