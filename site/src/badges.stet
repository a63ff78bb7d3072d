// The small labels that say how a request stands.
import ../../src/request { Stage }

pub view StageBadge(stage: Stage) {
  match stage {
    :waiting => <span class="badge hue-1">"Waiting"</span>
    :approved => <span class="badge success">"Approved"</span>
    :refused => <span class="badge danger">"Refused"</span>
    :withdrawn => <span class="badge">"Withdrawn"</span>
  }
}
