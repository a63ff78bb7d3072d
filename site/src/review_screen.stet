// One request, as an approver sees it.
import calls
import locale
import ../../src/deciding { Case }
import ../../src/review { RequestReview }
import ./badges { StageBadge }
import ./decision_parts { Choices, ExplainDialog, go_on }
import ./invoices_card { InvoicesCard }
import ./review_layout { ReviewLayout }
import ./shell { Shell }
import ./tally_card { Subject }
import ./words

view ReviewScreen(id: Text) at "/requests/{id}" in Shell {
  live found = await Server.review.one(id)
  live is_asker_disabled = await Server.review.is_asker_disabled(id)
  live request = @found.review.request

  <ReviewLayout
    review={@found.review}
    subject={Subject.of_request(@request)}
    heading="{words.amount(@request.amount)} from {@request.supplier}"
    is_asker_disabled={@is_asker_disabled}
  >
    view byline() {
      <StageBadge stage={@request.stage}/>
      "{@request.asker} of {@request.department} asked on {locale.moment_date(@request.asked_at)}"
    }
    view history() {
      if @request.stage is not :waiting { <Outcome found={@found}/> }
    }
    view choices(case) { <ApproveOrRefuse case={case} asker={@request.asker}/> }
    view under_tally() {
      if @request.stage is :approved or not @found.invoicing.invoices.is_empty() {
        <InvoicesCard request_id={id} invoicing={@found.invoicing}/>
      }
    }
  </ReviewLayout>
}

view ApproveOrRefuse(case: Case, asker: Str) {
  live decision = calls.deciding_on(case)
  var is_refusing = false

  <Choices
    case={case}
    yes="Approve"
    no="Refuse"
    on.yes={
      await Server.deciding.approve(@decision.seen)
      go_on("The request has been approved.")
    }
    on.no={@is_refusing = true}
  />
  if @is_refusing {
    <ExplainDialog
      verb="Refuse request"
      asker={asker}
      on.send={
        await Server.deciding.refuse(@decision.seen, value)
        go_on("The request has been refused.")
      }
      on.close={@is_refusing = false}
    />
  }
}

view Outcome(found: RequestReview) {
  live request = found.review.request

  if found.before_canceling is some(approved) { <p class="muted">{words.outcome(approved)}</p> }
  <p>{words.outcome(@request)}</p>
  if not found.explanation.is_blank() { <blockquote>{found.explanation}</blockquote> }
  if found.may_cancel {
    <CancelButton id={@request.id} asker={@request.asker}/>
  } else if found.invoicing.invoices.any(it => it.stage is :waiting | :accepted) {
    <p class="muted">"It can't be canceled while it has an accepted or waiting invoice."</p>
  }
}

view CancelButton(id: Str, asker: Str) {
  var is_canceling = false

  <div><button on.click={@is_canceling = true}>"Cancel approval…"</button></div>
  if @is_canceling {
    <ExplainDialog
      verb="Cancel this approval"
      asker={asker}
      on.send={await Server.deciding.cancel(id, value)}
      on.close={@is_canceling = false}
    />
  }
}
