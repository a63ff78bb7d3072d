// One invoice, with what it's weighed against if it's an overrun.
import calls
import ../../src/deciding { Case }
import ../../src/overruns
import ../../src/review
import ./badges { InvoiceBadge }
import ./decision_parts { Choices, ReasonDialog, go_on }
import ./invoice_history { History }
import ./review_layout { ReviewLayout }
import ./shell { Shell }
import ./tally_card { Subject }
import ./words

view InvoiceScreen(id: Text) at "/invoices/{id}" in Shell {
  live found = await Server.review.one_invoice(id)
  live request = @found.review.request
  live invoice = @found.invoice

  // A request's screen awaits this, but here the request's id comes from `found`, and an awaited
  // query can only use the screen's parameters.
  live is_asker_disabled = Server.review.is_asker_disabled(@request.id)

  <ReviewLayout
    review={@found.review}
    subject={Subject.of_overrun(@invoice, @found.lapsed)}
    heading="Invoice {@invoice.number} for {words.amount(@invoice.amount)}"
    is_asker_disabled={@is_asker_disabled == true}
  >
    view byline() {
      <InvoiceBadge stage={@invoice.stage}/>
      <span>
        "On {@request.asker}'s request for "
        <a href="/requests/{@request.id}">
          "{words.amount(@request.amount)} from {@request.supplier}"
        </a>
      </span>
    }
    view history() { <History invoice={@invoice}/> }
    view choices(case) { <AcceptOrReject case={case}/> }
  </ReviewLayout>
}

view AcceptOrReject(case: Case) {
  live decision = calls.deciding_on(case)
  var is_rejecting = false

  <Choices
    case={case}
    yes="Accept"
    no="Reject"
    on.yes={
      await Server.overruns.accept(@decision.seen)
      go_on("The invoice has been accepted.")
    }
    on.no={@is_rejecting = true}
  />
  if @is_rejecting {
    <ReasonDialog
      verb="Reject invoice"
      on.send={
        await Server.overruns.reject(@decision.seen, value)
        go_on("The invoice has been rejected.")
      }
      on.close={@is_rejecting = false}
    />
  }
}
