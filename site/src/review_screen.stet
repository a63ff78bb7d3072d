// One request, as an approver sees it.
import locale
import ../../src/review
import ./badges { DisabledAskerBadge, StageBadge }
import ./decision_card { DecisionCard }
import ./invoices_card { InvoicesCard }
import ./lookalike_alert { LookalikeAlert }
import ./notes_card { NotesCard }
import ./shell { Shell }
import ./tally_card { Subject, TallyCard }
import ./words

view ReviewScreen(id: Text) at "/requests/{id}" in Shell {
  live found = await Server.review.one(id)
  live is_asker_disabled = await Server.review.is_asker_disabled(id)
  live request = @found.review.request
  live heading = "{words.amount(@request.amount)} from {@request.supplier}"

  <title>{@heading}</title>
  <header>
    <hgroup>
      <h1>{@heading}</h1>
      <p class="row">
        <StageBadge stage={@request.stage}/>
        "{@request.asker} of {@request.department} asked on {locale.moment_date(@request.asked_at)}"
        if @request.stage is :waiting and @is_asker_disabled { <DisabledAskerBadge/> }
      </p>
    </hgroup>
  </header>
  <p class="reason">{@request.reason}</p>
  if @request.stage is :waiting {
    for lookalike in @found.review.lookalikes {
      <LookalikeAlert supplier={@request.supplier} lookalike={lookalike}/>
    }
  }
  <div class="panels">
    if @found.review.tally is some(tally) {
      names = @found.review.lookalikes.map(it => it.name).join(" and ")
      <div class="stack">
        <TallyCard
          request={@request}
          subject={Subject.of_request(@request)}
          tally={tally}
          with_lookalikes={@found.review.with_lookalikes}
          notes={@found.review.earlier_notes}
          reasons={words.reasons(@found.review.referral, tally.case, names)}
        />
        if @request.stage is :approved or not @found.invoicing.invoices.is_empty() {
          <InvoicesCard request_id={id} invoicing={@found.invoicing}/>
        }
      </div>
    }
    <div class="stack">
      <DecisionCard found={@found}/>
      if @found.review.notes is some(written) { <NotesCard request={@request} written={written}/> }
    </div>
  </div>
}
