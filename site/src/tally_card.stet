// How a request's total adds up, set out like a receipt.
import ../../src/review { Counted, Tally }
import ../../src/summary { Summary }
import ./meter { Meter }
import ./words

// `reasons` are those that it needs a director for, apart from this total.
pub view TallyCard(request: Summary, tally: Tally, reasons: List<Text>) {
  live case = tally.case
  live period = tally.period_days.with_noun("day", "days")

  <div class="card stack tally">
    <hgroup>
      <h2>"{request.department} with {request.supplier}"</h2>
      <p>
        if request.stage is :waiting {
          "The last {@period}"
        } else {
          "The {@period} up to the decision"
        }
      </p>
    </hgroup>
    <Meter
      approved={tally.counted.map(earlier => earlier.request.amount)}
      asked={request.amount}
      limit={@case.limit}
    />
    if reasons.is_empty() or @case.total > @case.limit {
      <p class="verdict" class.warning={@case.total > @case.limit}>
        "{words.margin(@case.total, @case.limit)} of {words.amount(@case.limit)}"
      </p>
    } else {
      <p class="verdict warning">"Needs a director"</p>
    }
    for reason in reasons { <p class="referral warning">{reason}</p> }
    <ul class="receipt">
      if tally.counted.is_empty() { <li class="muted">"No earlier approvals count."</li> }
      for earlier in tally.counted key earlier.request.id { <EarlierRequest earlier={earlier}/> }
      <li><span>"This request"</span><span class="number">{words.amount(request.amount)}</span></li>
      <li class="total">
        <span>
          if request.stage is :refused { "It would have made" } else { "Rolling total" }
        </span>
        <span class="number">{words.amount(@case.total)}</span>
      </li>
    </ul>
  </div>
}

view EarlierRequest(earlier: Counted) {
  live request = earlier.request

  <li>
    <div>
      <a href="/requests/{@request.id}">{@request.reason}</a>
      <small>
        "For {@request.asker}. {words.outcome(@request)}"
        if @request.stage is :canceled { " It still counted at the time." }
      </small>
      for note in earlier.notes {
        <p class="earlier-note"><strong>"{note.author}:"</strong>" {note.text}"</p>
      }
    </div>
    <span class="number">{words.amount(@request.amount)}</span>
  </li>
}
