// The requests and overruns that are waiting for a decision.
import widgets/relative_time { RelativeTime }
import ../../src/account
import ../../src/queue { Turn, Waiting }
import ./badges { DisabledAskerBadge }
import ./meter { Meter }
import ./note_line { NoteLine }
import ./setup_hints { SetupHints }
import ./shell { Shell }
import ./words

table heading(turn: Turn) -> Str {
  :yours       => "Waiting for you"
  :buyers      => "With the buyer"
  :directors   => "With the finance director"
  :own_request => "Your own, for someone else to decide"
}

view QueueScreen() at "/queue" in Shell {
  live me = await Server.account.me()
  live all_waiting = await Server.queue.waiting()

  <title>"To decide"</title>
  <header>
    <hgroup>
      <h1>"To decide"</h1>
      <p>"Each bar adds the request to its department's recent approvals with that supplier."</p>
    </hgroup>
  </header>
  if @me.role is :director { <SetupHints/> }
  for turn in Turn.all {
    <Tray turn={turn} listed={@all_waiting.filter(it => it.turn == turn)}/>
  }
}

view Tray(turn: Turn, listed: List<Waiting>) {
  if not listed.is_empty() {
    <div class="stack tray-{turn.name}">
      <h2>{heading(turn)}</h2>
      <ul class="card tray">
        for waiting in listed key waiting.case.id { <WaitingRow waiting={waiting}/> }
      </ul>
    </div>
  } else if turn is :yours {
    <p class="empty">"Nothing is waiting for you."</p>
  }
}

view WaitingRow(waiting: Waiting) {
  live request = waiting.request
  live case = waiting.case
  live asked = waiting.overrun?.excess else @request.amount
  live since = waiting.overrun?.recorded.at else @request.asked_at
  live is_over = @case.total > @case.limit
  live reasons = words.reasons(waiting.referral, @case, "suppliers that look alike")
  live is_referred = not @reasons.is_empty()

  <li>
    <a href="/{if waiting.overrun is none { "requests" } else { "invoices" }}/{@case.id}">
      <div class="what">
        <strong>{@request.supplier}</strong>
        <p>{@request.reason}</p>
        if waiting.overrun is some(invoice) {
          <p class="overrun">
            <span class="badge warning">"Invoice"</span>
            " {invoice.number} for {words.amount(invoice.amount)} adds {words.amount(invoice.excess)} to its cost."
          </p>
        }
        <small>
          "{@request.asker} · {@request.department} · "
          <RelativeTime at={@since} is_past={true}/>
        </small>
        if waiting.is_asker_disabled { <div><DisabledAskerBadge/></div> }
      </div>
      <strong class="number amount">{words.amount(@asked)}</strong>
      <div class="standing">
        <Meter approved={[@case.total - @asked]} asked={@asked} limit={@case.limit}/>
        <small class.warning={@is_over or @is_referred}>
          "Makes {words.amount(@case.total)} · "
          if @is_referred and not @is_over {
            "Needs a director"
          } else {
            {words.margin(@case.total, @case.limit)}
          }
        </small>
        for reason in @reasons { <small class="warning">{reason}</small> }
      </div>
      <NoteLine notes={waiting.notes}/>
    </a>
  </li>
}
