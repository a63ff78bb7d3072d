// One invoice, with what it's weighed against if it's an overrun.
import calls
import icons { Icon }
import ../../src/deciding { Case }
import ../../src/overruns
import ../../src/review { InvoiceReview }
import ./badges { DisabledAskerBadge, InvoiceBadge }
import ./decision_card { ObstacleNotice, go_on }
import ./invoice_parts { History, ReasonDialog }
import ./lookalike_alert { LookalikeAlert }
import ./notes_card { NotesCard }
import ./shell { Shell }
import ./tally_card { Subject, TallyCard }
import ./words

view InvoiceScreen(id: Text) at "/invoices/{id}" in Shell {
  live found = await Server.review.one_invoice(id)
  live request = @found.review.request
  live invoice = @found.invoice
  live is_waiting = @invoice.stage is :waiting
  live is_asker_disabled = Server.review.is_asker_disabled(@request.id)
  live heading = "Invoice {@invoice.number} for {words.amount(@invoice.amount)}"

  <title>{@heading}</title>
  <header>
    <hgroup>
      <h1>{@heading}</h1>
      <p class="row">
        <InvoiceBadge stage={@invoice.stage}/>
        <span>
          "On {@request.asker}'s request for "
          <a href="/requests/{@request.id}">
            "{words.amount(@request.amount)} from {@request.supplier}"
          </a>
        </span>
        if @is_waiting and @is_asker_disabled == true { <DisabledAskerBadge/> }
      </p>
    </hgroup>
  </header>
  <p class="reason">{@request.reason}</p>
  if @is_waiting {
    for lookalike in @found.review.lookalikes {
      <LookalikeAlert supplier={@request.supplier} lookalike={lookalike}/>
    }
  }
  <div class="panels">
    if @found.review.tally is some(tally) {
      names = @found.review.lookalikes.map(it => it.name).join(" and ")
      <TallyCard
        request={@request}
        subject={Subject.of_overrun(@invoice, @found.lapsed)}
        tally={tally}
        with_lookalikes={@found.review.with_lookalikes}
        notes={@found.review.earlier_notes}
        reasons={words.reasons(@found.review.referral, tally.case, names)}
      />
    }
    <div class="stack">
      <RulingCard found={@found}/>
      if @found.review.notes is some(written) { <NotesCard request={@request} written={written}/> }
    </div>
  </div>
}

view RulingCard(found: InvoiceReview) {
  <div class="card stack decision" tabindex="-1">
    <h2>"Decision"</h2>
    <History invoice={found.invoice}/>
    if found.invoice.stage is :waiting and found.review.tally is some(tally) {
      if found.review.obstacle is some(obstacle) {
        <ObstacleNotice obstacle={obstacle} case={tally.case} referral={found.review.referral}/>
      } else {
        <Choices case={tally.case}/>
      }
    }
  </div>
}

view Choices(case: Case) {
  live decision = calls.deciding_on(case)
  var is_rejecting = false

  // This is a form so that the page quotes a note that's been typed but not added.
  <form
    class="row"
    on.submit={
      await Server.overruns.accept(@decision.seen)
      go_on("The invoice has been accepted.")
    }
  >
    <button class="primary">
      <Icon name={icons.check}/>
      if case.total > case.limit { "Accept over the limit" } else { "Accept" }
    </button>
    <button type="button" on.click={@is_rejecting = true}>"Reject…"</button>
  </form>
  if @is_rejecting {
    <ReasonDialog
      verb="Reject invoice"
      on.send={
        await Server.overruns.reject(@decision.seen, value)
        go_on("The invoice has been rejected.")
      }
      on.close={@is_rejecting = false}
    />
  }
}
