// What an invoice's screen and its request's share.
import widgets/dialog { Dialog }
import ../../src/invoice { Grounds }
import ../../src/invoices { ShownInvoice, Signature }
import ./words

// Who did what to an invoice, and when.
pub view History(invoice: ShownInvoice) {
  <div class="history">
    <Step
      verb={if invoice.excess > 0 { "Recorded" } else { "Recorded and accepted" }}
      signature={invoice.recorded}
    />
    if invoice.decided is some(decided) {
      <Step
        verb={if invoice.stage is :rejected { "Rejected" } else { "Accepted" }}
        signature={decided}
      />
    }
    if invoice.voided is some(voided) { <Step verb="Voided" signature={voided}/> }
  </div>
}

view Step(verb: Str, signature: Signature) {
  <p>{words.signed(verb, signature)}</p>
  if not signature.reason.is_blank() { <blockquote>{signature.reason}</blockquote> }
}

pub view ReasonDialog(verb: Str, on.send: Grounds, on.close) {
  fn send(reason: Grounds) { await on.send(reason) }

  <Dialog aria-label="Give a reason" on.close={on.close()}>
    <form on.submit={await send(form)}>
      <h2>"{verb}?"</h2>
      <div>
        <label>"Reason" <textarea name="reason" rows="3" required autofocus></textarea></label>
      </div>
      <footer>
        <button type="button" on.click={on.close()}>"Go back"</button>
        <button class="danger">{verb}</button>
      </footer>
    </form>
  </Dialog>
}
