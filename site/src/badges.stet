// The small labels that say how a request or an invoice stands.
import ../../src/invoice { InvoiceStage }
import ../../src/request { Stage }
import ./words

pub view StageBadge(stage: Stage) {
  <span class="badge {tone(stage)}">{words.stage(stage)}</span>
}

pub view InvoiceBadge(stage: InvoiceStage) {
  <span class="badge {invoice_tone(stage)}">{words.invoice_stage(stage)}</span>
}

pub view DisabledAskerBadge() {
  <span class="badge danger">"The asker's account is disabled."</span>
}

table tone(stage: Stage) -> Literal {
  :waiting   => "hue-1"
  :approved  => "success"
  :refused   => "danger"
  :withdrawn => ""
  :canceled  => "danger"
}

table invoice_tone(stage: InvoiceStage) -> Literal {
  :waiting  => "hue-1"
  :accepted => "success"
  :rejected => "danger"
  :voided   => "danger"
}
