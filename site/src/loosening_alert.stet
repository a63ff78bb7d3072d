// Tells a director what it will cost them to save a change that loosens the rules.
import icons { Icon }

pub view LooseningAlert() {
  <div class="alert warning" role="alert">
    <Icon name={icons.triangle_alert}/>
    <p>
      "This loosens the rules. If you save it, your own requests will need another director for 30 days."
    </p>
  </div>
}
