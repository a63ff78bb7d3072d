// The buttons that decide a request, or else what became of it.
import calls
import icons { Icon }
import router
import widgets/dialog { Dialog }
import widgets/toasts
import ../../src/access { Obstacle }
import ../../src/deciding { Case }
import ../../src/referral { Referral }
import ../../src/request { Explanation }
import ../../src/review { RequestReview }
import ./words

pub view DecisionCard(found: RequestReview) {
  <div class="card stack decision" tabindex="-1">
    <h2>"Decision"</h2>
    if found.review.request.stage is not :waiting {
      if found.before_canceling is some(approved) { <p class="muted">{words.outcome(approved)}</p> }
      <p>{words.outcome(found.review.request)}</p>
      if not found.explanation.is_blank() { <blockquote>{found.explanation}</blockquote> }
      if found.may_cancel {
        <CancelButton id={found.review.request.id} asker={found.review.request.asker}/>
      } else if found.invoicing.invoices.any(it => it.stage is :waiting | :accepted) {
        <p class="muted">"It can't be canceled while it has an accepted or waiting invoice."</p>
      }
    } else if found.review.tally is some(tally) {
      if found.review.obstacle is some(obstacle) {
        <ObstacleNotice obstacle={obstacle} case={tally.case} referral={found.review.referral}/>
      } else {
        <Choices case={tally.case} asker={found.review.request.asker}/>
      }
    }
  </div>
}

pub view ObstacleNotice(obstacle: Obstacle, case: Case, referral: Referral) {
  <p>{obstacle.message}</p>
  if obstacle is :own_request and case.total > case.limit {
    <p class="muted">"It's over the limit, so that has to be a finance director."</p>
  } else if obstacle is :own_request and referral != Referral {} {
    <p class="muted">"That has to be a finance director."</p>
  }
}

view Choices(case: Case, asker: Str) {
  live decision = calls.deciding_on(case)
  var is_refusing = false

  // This is a form so that the page quotes a note that's been typed but not added.
  <form
    class="row"
    on.submit={
      await Server.deciding.approve(@decision.seen)
      go_on("The request has been approved.")
    }
  >
    <button class="primary">
      <Icon name={icons.check}/>
      if case.total > case.limit { "Approve over the limit" } else { "Approve" }
    </button>
    <button type="button" on.click={@is_refusing = true}>"Refuse…"</button>
  </form>
  if @is_refusing {
    <ExplainDialog
      verb="Refuse request"
      asker={asker}
      on.send={
        await Server.deciding.refuse(@decision.seen, value)
        go_on("The request has been refused.")
      }
      on.close={@is_refusing = false}
    />
  }
}

view CancelButton(id: Str, asker: Str) {
  var is_canceling = false

  <div><button on.click={@is_canceling = true}>"Cancel approval…"</button></div>
  if @is_canceling {
    <ExplainDialog
      verb="Cancel this approval"
      asker={asker}
      on.send={await Server.deciding.cancel(id, value)}
      on.close={@is_canceling = false}
    />
  }
}

pub fn go_on(news: Str) {
  toasts.show(news, kind: :success)
  router.return_to("/queue")
}

view ExplainDialog(verb: Str, asker: Str, on.send: Explanation, on.close) {
  fn send(explanation: Explanation) { await on.send(explanation) }

  <Dialog aria-label="Explain to {asker}" on.close={on.close()}>
    <form on.submit={await send(form)}>
      <h2>"{verb}?"</h2>
      <label>
        "Message for {asker} (optional)"
        <textarea name="explanation" rows="3" autofocus></textarea>
      </label>
      <footer>
        <button type="button" on.click={on.close()}>"Go back"</button>
        <button class="danger">{verb}</button>
      </footer>
    </form>
  </Dialog>
}
