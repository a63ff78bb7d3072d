// How the total of a request or an overrun adds up, set out like a receipt.
import ../../share/money { Money }
import ../../src/invoices { ShownInvoice }
import ../../src/notes { ShownNote }
import ../../src/review { CountedExcess, EarlierNotes, Tally }
import ../../src/summary { Summary }
import ./meter { Meter }
import ./words

// The request or overrun that's being weighed, as the foot of its receipt has it.
pub data Subject { name: Text, amount: Money, lapsed: Money, total_name: Text, is_waiting: Bool }

pub fn Subject.of_request(request: Summary) -> Subject {
  Subject {
    name: "This request",
    amount: request.amount,
    lapsed: 0,
    total_name: if request.stage is :refused { "It would have made" } else { "Rolling total" },
    is_waiting: request.stage is :waiting,
  }
}

pub fn Subject.of_overrun(invoice: ShownInvoice, lapsed: Money) -> Subject {
  Subject {
    name: "This invoice's excess",
    amount: invoice.excess,
    lapsed,
    total_name: "Weighed at",
    is_waiting: invoice.stage is :waiting,
  }
}

// `reasons` are those that it needs a director for, apart from this total.
pub view TallyCard(
  request: Summary,
  subject: Subject,
  tally: Tally,
  with_lookalikes: Tally?,
  notes: EarlierNotes,
  reasons: List<Text>,
) {
  live case = tally.case
  live period = tally.period_days.with_noun("day", "days")

  <div class="card stack tally">
    <hgroup>
      <h2>"{request.department} with {request.supplier}"</h2>
      <p>
        if subject.is_waiting { "The last {@period}" } else { "The {@period} up to the decision" }
      </p>
    </hgroup>
    <Meter
      approved={
        tally.counted.map(it => it.amount)
          + tally.excesses.map(it => it.invoice.excess)
          + [subject.lapsed]
      }
      asked={subject.amount}
      limit={@case.limit}
    />
    if reasons.is_empty() or @case.total > @case.limit {
      <p class="verdict" class.warning={@case.total > @case.limit}>
        "{words.margin(@case.total, @case.limit)} of {words.amount(@case.limit)}"
      </p>
    } else {
      <p class="verdict warning">"Needs a director"</p>
    }
    for reason in reasons { <p class="referral warning">{reason}</p> }
    <ul class="receipt">
      if tally.counted.is_empty() and tally.excesses.is_empty() and with_lookalikes is none {
        <li class="muted">"No earlier approvals count."</li>
      }
      <Lines tally={tally} notes={notes} names_supplier={false}/>
      if subject.lapsed > 0 {
        <li>
          <span>"This request's cost from before the period"</span>
          <span class="number">{words.amount(subject.lapsed)}</span>
        </li>
      }
      <li><span>{subject.name}</span><span class="number">{words.amount(subject.amount)}</span></li>
      <li class="total">
        <span>{subject.total_name}</span>
        <span class="number">{words.amount(@case.total)}</span>
      </li>
    </ul>
    if with_lookalikes is some(alike) {
      <Lookalikes alike={alike} notes={notes} own_total={@case.total}/>
    }
  </div>
}

view Lookalikes(alike: Tally, notes: EarlierNotes, own_total: Money) {
  <h3>"With the suppliers that look alike"</h3>
  <ul class="receipt alike">
    <Lines tally={alike} notes={notes} names_supplier={true}/>
    <li><span>"The total above"</span><span class="number">{words.amount(own_total)}</span></li>
    <li class="total">
      <span>"Together"</span><span class="number">{words.amount(alike.case.total)}</span>
    </li>
  </ul>
}

view Lines(tally: Tally, notes: EarlierNotes, names_supplier: Bool) {
  live first_ids = first_excess_ids(tally)

  for earlier in tally.counted {
    <EarlierRequest
      request={earlier}
      names_supplier={names_supplier}
      written={notes.get(earlier.id) else []}
    />
  }
  for excess in tally.excesses key excess.invoice.id {
    is_first = @first_ids.has(excess.invoice.id)
    <EarlierExcess
      excess={excess}
      names_supplier={names_supplier}
      written={if is_first { notes.get(excess.request.id) else [] } else { [] }}
    />
  }
}

// The excesses whose request has no line above them, and so hasn't had its notes shown.
fn first_excess_ids(tally: Tally) -> Set<Text> {
  var request_ids = Set.of(tally.counted.map(it => it.id)), found = Set<Text>()
  for excess in tally.excesses {
    if request_ids.add(excess.request.id) { found.add(excess.invoice.id) }
  }

  found
}

view EarlierRequest(request: Summary, names_supplier: Bool, written: List<ShownNote>) {
  <li>
    <div>
      <a href="/requests/{request.id}">{request.reason}</a>
      <small>
        if names_supplier { "From {request.supplier}. " }
        "For {request.asker}. {words.outcome(request)}"
        if request.stage is :canceled { " It still counted at the time." }
      </small>
      <NoteList written={written}/>
    </div>
    <span class="number">{words.amount(request.amount)}</span>
  </li>
}

view EarlierExcess(excess: CountedExcess, names_supplier: Bool, written: List<ShownNote>) {
  live invoice = excess.invoice
  live request = excess.request

  <li>
    <div>
      <a href="/invoices/{@invoice.id}">
        "Excess of invoice {@invoice.number} on {@request.reason}"
      </a>
      <small>
        if names_supplier { "From {@request.supplier}. " }
        "For {@request.asker}."
        if @invoice.decided is some(decided) { " {words.signed("Accepted", decided)}" }
        if @invoice.voided is some(voided) {
          " {words.signed("Voided", voided)} It still counted at the time."
        }
      </small>
      <NoteList written={written}/>
    </div>
    <span class="number">{words.amount(@invoice.excess)}</span>
  </li>
}

view NoteList(written: List<ShownNote>) {
  for note in written {
    <p class="earlier-note"><strong>"{note.author}:"</strong>" {note.text}"</p>
  }
}
