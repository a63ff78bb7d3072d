// The small labels that say how a request stands.
import ../../src/request { Stage }
import ./words

pub view StageBadge(stage: Stage) {
  <span class="badge {tone(stage)}">{words.stage(stage)}</span>
}

pub view DisabledAskerBadge() {
  <span class="badge danger">"The asker's account is disabled."</span>
}

table tone(stage: Stage) -> Literal {
  :waiting   => "hue-1"
  :approved  => "success"
  :refused   => "danger"
  :withdrawn => ""
  :canceled  => "danger"
}
