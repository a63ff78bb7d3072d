// A request's invoices, and the form that records another.
import ../../share/money { currency }
import ../../src/invoices { Invoicing, ShownInvoice }
import ./badges { InvoiceBadge }
import ./decision_parts { ReasonDialog }
import ./invoice_history { History }
import ./layout { Field }
import ./words

pub view InvoicesCard(request_id: Str, invoicing: Invoicing) {
  <div class="card stack invoices">
    <hgroup>
      <h2>"Invoices"</h2>
      <p>
        if invoicing.invoiced > 0 {
          "{words.amount(invoicing.invoiced)} has been accepted, and the request's cost is {words.amount(invoicing.cost)}."
        } else {
          "None has been accepted."
        }
      </p>
    </hgroup>
    for invoice in invoicing.invoices {
      <InvoiceRow invoice={invoice} may_void={invoicing.voidable_id == invoice.id}/>
    }
    if invoicing.may_record {
      <RecordForm request_id={request_id}/>
    } else if invoicing.invoices.first_where(it => it.stage is :waiting) is some(overrun) {
      <p class="muted">
        "No other can be recorded until "
        <a href="/invoices/{overrun.id}">"the overrun"</a>
        " is decided."
      </p>
    }
  </div>
}

view InvoiceRow(invoice: ShownInvoice, may_void: Bool) {
  <div class="invoice" tabindex="-1">
    <div class="row">
      <a href="/invoices/{invoice.id}"><strong>{invoice.number}</strong></a>
      <InvoiceBadge stage={invoice.stage}/>
      if invoice.excess > 0 {
        <span class="muted">"Excess of {words.amount(invoice.excess)}"</span>
      }
      <span class="number end">{words.amount(invoice.amount)}</span>
    </div>
    <History invoice={invoice}/>
    if may_void { <VoidButton invoice={invoice}/> }
  </div>
}

view VoidButton(invoice: ShownInvoice) {
  var is_voiding = false

  <div>
    <button class="small" aria-label="Void {invoice.number}" on.click={@is_voiding = true}>
      "Void…"
    </button>
  </div>
  if @is_voiding {
    <ReasonDialog
      verb="Void this invoice"
      on.send={await Server.invoices.void(invoice.id, value)}
      on.close={@is_voiding = false}
    />
  }
}

view RecordForm(request_id: Str) {
  <form
    class="record"
    on.submit={
      _ = await Server.invoices.record(request_id, form)
      form.reset()
    }
  >
    <Field label="Invoice number" name="number" autocomplete="off" required/>
    <Field
      label="Amount in {currency}"
      name="amount"
      inputmode="decimal"
      placeholder="0.00"
      autocomplete="off"
      required
    />
    <button>"Record invoice"</button>
  </form>
}
