// The buttons and dialogs with which requests and invoices are decided.
import icons { Icon }
import router
import widgets/dialog { Dialog }
import widgets/toasts
import ../../src/deciding { Case }
import ../../src/invoice { InvoiceReason }
import ../../src/request { Explanation }

// `yes` and `no` are the verbs on the two buttons.
pub view Choices(case: Case, yes: Str, no: Str, on.yes, on.no) {
  // This is a form so that the page quotes a note that's been typed but not added.
  <form class="row" on.submit={await on.yes()}>
    <button class="primary">
      <Icon name={icons.check}/>
      if case.total > case.limit { "{yes} over the limit" } else { "{yes}" }
    </button>
    <button type="button" on.click={on.no()}>"{no}…"</button>
  </form>
}

pub fn go_on(news: Str) {
  toasts.show(news, kind: :success)
  router.return_to("/queue")
}

// Refusing or canceling a request may come with a message, which its asker reads.
pub view ExplainDialog(verb: Str, asker: Str, on.send: Explanation, on.close) {
  fn send(explanation: Explanation) { await on.send(explanation) }

  <Dialog aria-label="Explain to {asker}" on.close={on.close()}>
    <form on.submit={await send(form)}>
      <AreYouSure verb={verb} on.close={on.close()}>
        <label>
          "Message for {asker} (optional)"
          <textarea name="explanation" rows="3" autofocus></textarea>
        </label>
      </AreYouSure>
    </form>
  </Dialog>
}

// Rejecting or voiding an invoice needs a reason, which only approvers read.
pub view ReasonDialog(verb: Str, on.send: InvoiceReason, on.close) {
  fn send(reason: InvoiceReason) { await on.send(reason) }

  <Dialog aria-label="Give a reason" on.close={on.close()}>
    <form on.submit={await send(form)}>
      <AreYouSure verb={verb} on.close={on.close()}>
        <div>
          <label>"Reason" <textarea name="reason" rows="3" required autofocus></textarea></label>
        </div>
      </AreYouSure>
    </form>
  </Dialog>
}

view AreYouSure(verb: Str, children: view(), on.close) {
  <h2>"{verb}?"</h2>
  children()
  <footer>
    <button type="button" on.click={on.close()}>"Go back"</button>
    <button class="danger">{verb}</button>
  </footer>
}
