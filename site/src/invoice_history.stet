// Who did what to an invoice, and when.
import ../../src/invoices { ShownInvoice, Signature }
import ./words

pub view History(invoice: ShownInvoice) {
  <div class="history">
    <Step
      verb={if invoice.excess > 0 { "Recorded" } else { "Recorded and accepted" }}
      signature={invoice.recorded}
    />
    if invoice.decided is some(decided) {
      <Step
        verb={if invoice.stage is :rejected { "Rejected" } else { "Accepted" }}
        signature={decided}
      />
    }
    if invoice.voided is some(voided) { <Step verb="Voided" signature={voided}/> }
  </div>
}

view Step(verb: Str, signature: Signature) {
  <p>{words.signed(verb, signature)}</p>
  if not signature.reason.is_blank() { <blockquote>{signature.reason}</blockquote> }
}
