// The small office that most scenes are played in.
import calls { ExportCall, Seen }
import test_tabs { BrowserTab, css }
import server/scenarios { TestClient, kill, start, wait }
import ../share/money { Amount, Money }
import ./account { signed_in }
import ./asking
import ./deciding { Case }
import ./departments
import ./invoices
import ./main { play }
import ./notes
import ./overruns
import ./people { invited }
import ./queue { Turn }
import ./request { Stage }
import ./review
import ./totals

// Ann and Bo work in Design, and so does Bea, the buyer. Cy works in Sales. The director has no
// department.
pub data Office {
  director: TestClient,
  buyer: TestClient,
  ann: TestClient,
  bo: TestClient,
  cy: TestClient,
  design_id: Text,
  sales_id: Text,
}

pub fn Office.new() -> Office {
  director = signed_in("admin")
  design_id = director.send(Server.departments.add("Design"))
  sales_id = director.send(Server.departments.add("Sales"))
  Office {
    director,
    buyer: invited("bea", :buyer, design_id).0,
    ann: invited("ann", :employee, design_id).0,
    bo: invited("bo", :employee, design_id).0,
    cy: invited("cy", :employee, sales_id).0,
    design_id,
    sales_id,
  }
}

pub fn in_office(scene: fn(Office)) { play(() => scene(Office())) }

// Returns the request's id.
pub fn ask_for(
  asker: TestClient,
  amount: Amount,
  supplier: Str = "Acme",
  reason: Str = "Paper",
) -> Text {
  asker.send(Server.asking.ask(supplier, amount, reason))
}

// The call that the page makes for someone who has been shown this total, and the usual limit.
pub fn approving(id: Str, total: Money) -> ExportCall<()> {
  Server.deciding.approve(Seen.of(Case { id, total, limit: 1_000 }))
}

pub fn refusing(id: Str, total: Money) -> ExportCall<()> {
  Server.deciding.refuse(Seen.of(Case { id, total, limit: 1_000 }), "")
}

pub fn accepting(id: Str, total: Money) -> ExportCall<()> {
  Server.overruns.accept(Seen.of(Case { id, total, limit: 1_000 }))
}

pub fn rejecting(id: Str, total: Money, reason: Str = "Too much") -> ExportCall<()> {
  Server.overruns.reject(Seen.of(Case { id, total, limit: 1_000 }), reason)
}

// Has Ann or someone else ask, and the director approve. Returns the request's id.
pub fn approved_for(
  office: Office,
  amount: Amount,
  supplier: Str = "Acme",
  asker: TestClient? = none,
) -> Text {
  id = ask_for(asker else office.ann, amount, supplier)
  tally = office.director.send(Server.review.one(id)).review.tally else panic("it's waiting")
  office.director.send(Server.deciding.approve(Seen.of(tally.case)))
  id
}

// Records an invoice, and returns its id.
pub fn bill_for(approver: TestClient, request_id: Str, number: Str, amount: Amount) -> Text {
  approver.send(Server.invoices.record(request_id, number, amount))
}

pub fn write_notes(approver: TestClient, request_id: Str, texts: [Str]) {
  for text in texts { approver.send(Server.notes.add(request_id, text)) }
}

// Newest first.
pub fn stages_of(asker: TestClient) -> List<Stage> {
  asker.send(Server.asking.mine()).map(request => request.stage)
}

// Oldest first.
pub fn turns_for(approver: TestClient) -> List<Turn> {
  approver.send(Server.queue.waiting()).map(it => it.turn)
}

// What each waiting request and overrun is weighed at, oldest first.
pub fn figures_for(approver: TestClient) -> List<Money> {
  approver.send(Server.queue.waiting()).map(it => it.case.total)
}

// The sums of what's approved and what's waiting, on the Totals screen.
pub fn totals_for(approver: TestClient) -> (Money, Money) {
  standings = approver.send(Server.totals.overview()).standings
  (standings.sum(it => it.approved), standings.sum(it => it.waiting))
}

// The server is stopped meanwhile, which makes a long wait quick.
pub fn pass_time(time: Duration) {
  kill()
  wait(time)
  start([])
}

// How late a call joins a race, in tenths of a millisecond. A call takes about ten milliseconds, so
// they still overlap.
pub type Delay = Int where 0 <= it <= 50

pub fn hesitate(delay: Delay) { wait(1ms * delay / 10) }

// Each row of the screen's table as one line, without its empty cells.
pub fn rows_of(tab: BrowserTab) -> List<Text> {
  cells = tab.texts(css("tbody :is(td, th)"))
  width = tab.count(css("thead th"))
  cells.chunks(width).map(row => row.filter(cell => not cell.is_empty()).join(" | "))
}

// The styles that size the parts of the meter inside an element, and then place its limit.
pub fn meter_in(tab: BrowserTab, selector: Str) -> List<Text> {
  List.filled_by(tab.count(css("{selector} .meter > *")), i => {
    tab.attribute(css("{selector} .meter > :nth-child({i + 1})"), "style") else ""
  })
}
