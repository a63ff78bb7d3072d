// Where everyone asks for a purchase, and follows their own requests.
import locale
import extra/data_table { DataTable, column }
import widgets/dialog
import ../../src/account
import ../../src/asking { OwnRequest }
import ./ask_form { AskForm }
import ./badges { StageBadge }
import ./shell { Shell }
import ./words

view MyRequestsScreen() at "/mine" in Shell {
  live me = await Server.account.me()
  live requests = await Server.asking.mine()

  <title>"My requests"</title>
  <h1>"My requests"</h1>
  if @me.department is some(department) {
    <AskForm department={department}/>
  } else if @me.role is :director {
    <p class="alert">
      <span>
        "To ask for something yourself, choose your department under "
        <a href="/people">"People"</a> "."
      </span>
    </p>
  } else {
    <p class="alert">"You can ask once a finance director has put you in a department."</p>
  }
  if @requests.is_empty() {
    <p class="empty">"Your requests will be listed here, each with its status."</p>
  } else {
    <OwnRequests requests={@requests}/>
  }
}

view OwnRequests(requests: List<OwnRequest>) {
  live columns = [
    column("supplier", "Request", cell_class: "wrap", also_shows: ["reason"]),
    column("asked_at", "Asked"),
    column("amount", "Amount"),
    column("stage", "Status", filter: true, cell_class: "wrap"),
    data_table.actions_column("Actions", width: 110),
  ]
  live table =
    data_table.table(requests, request => request.id, @columns, default_sort: "-asked_at")

  <DataTable table={@table} label="Your requests">
    view cell(request, field) {
      match field {
        "supplier" => <div><strong>{request.supplier}</strong><small>{request.reason}</small></div>
        "asked_at" => "{locale.moment_date(request.asked_at)}"
        "amount" => "{words.amount(request.amount)}"
        "stage" => <Status request={request}/>
        else => <WithdrawButton request={request}/>
      }
    }
  </DataTable>
}

view Status(request: OwnRequest) {
  <div>
    <StageBadge stage={request.stage}/>
    if request.settled_at is some(at) { <span class="muted">" {locale.moment_date(at)}"</span> }
    if not request.explanation.is_blank() { <small>{request.explanation}</small> }
  </div>
}

view WithdrawButton(request: OwnRequest) {
  if request.stage is :waiting {
    <button
      class="small"
      aria-label="Withdraw {request.reason}"
      on.click={
        question =
          "Withdraw your request for {words.amount(request.amount)} from {request.supplier}?"
        if await dialog.confirm(question, accept: "Withdraw it", decline: "Keep it") {
          await Server.asking.withdraw(request.id)
        }
      }
    >
      "Withdraw"
    </button>
  }
}
