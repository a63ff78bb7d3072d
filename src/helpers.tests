// The helpers that test files share. This file uses none of theirs.
import calls { Edit, ExportCall, Seen }
import test_tabs { BrowserTab, css }
import server/scenarios {
  Checkpoint, Reply, TestClient, anonymous, as_user, becomes_true, checkpoint, kill, last_as_reply,
  start, wait,
}
import ../share/joining { anyone_may_join }
import ../share/money { Amount, Money }
import ./account
import ./asking
import ./deciding { Case }
import ./departments
import ./invoices
import ./main
import ./notes
import ./overruns
import ./people { Details, Person }
import ./policy { Days, Terms }
import ./queue { Turn }
import ./request { Request, Stage }
import ./reset
import ./review { Review }
import ./roles { Role }
import ./totals

// ## Scenes
// These run the real main on a simulated network, disk and clock.

// Starts the server and runs a scene. Put any settings that the server needs here, as in "LIMIT=5".
pub fn play(scene: fn()) {
  settings: [Str] = [
    "ADMIN_EMAIL=admin@example.com",
    "ADMIN_PASSWORD=a-password",
    "SMTP={scenarios.mail_relay_address("smtp")}",
    "MAIL_FROM=app@example.com",
    "SITE_URL=https://app.example",
  ]

  scenarios.run(main.main, settings: settings, scene)
}

// Ann and Bo work in Design, and so does Bea, the buyer. Cy works in Sales. The director has no
// department.
pub data Office {
  director: TestClient,
  buyer: TestClient,
  ann: TestClient,
  bo: TestClient,
  cy: TestClient,
  design_id: Text,
  sales_id: Text,
}

pub fn Office.new() -> Office {
  director = signed_in("admin")
  design_id = director.send(Server.departments.add("Design"))
  sales_id = director.send(Server.departments.add("Sales"))
  Office {
    director,
    buyer: invited("bea", :buyer, design_id).0,
    ann: invited("ann", :employee, design_id).0,
    bo: invited("bo", :employee, design_id).0,
    cy: invited("cy", :employee, sales_id).0,
    design_id,
    sales_id,
  }
}

pub fn in_office(scene: fn(Office)) { play(() => scene(Office())) }

// ## Accounts and settings

// `Server.FILE.NAME(…)` makes the call that the page would. A client's `send` sends it and returns
// the result, or fails as it would on the page. `post_call` returns the whole reply.
pub fn joined(name: Str) -> TestClient {
  if not anyone_may_join { return invited(name).0 }
  since = checkpoint()
  _ = post_join(name, none)
  as_user(name).with_login(post_join(name, mailed_code(name, since)))
}

pub fn post_join(name: Str, code: Text?) -> Reply {
  anonymous().post_call(Server.account.join(name, "{name}@example.com", "a-password", code))
}

// Returns the code in the newest mail to them, which starts with that or with a link that ends in
// it.
pub fn mailed_code(name: Str, since: Checkpoint) -> Text {
  to_them: Text = "MAIL {name.lower_ascii()}@example.com"
  expect becomes_true(20s, () => not since.outgoing_calls(to_them).is_empty())
  line = copy last_as_reply(since.outgoing_calls(to_them)).body.lines()[0]
  Text(line.cut('#').1 else line)
}

// The settings in `play` add an admin, who is `signed_in("admin")`.
pub fn signed_in(name: Str) -> TestClient {
  signing_in = Server.account.sign_in("{name}@example.com", "a-password")
  as_user(name).with_login(anonymous().post_call(signing_in))
}

pub fn sign_in_by_form(tab: BrowserTab, name: Str, password: Str) {
  tab.type("Email", "{name}@example.com")
  tab.type("Password", password)
  tab.click("Sign in")
}

// Returns someone whom the first director has invited, and their account's id.
pub fn invited(
  name: Str,
  role: Role = :employee,
  department_id: Text? = none,
) -> (TestClient, Text) {
  (admin, since) = (signed_in("admin"), checkpoint())
  admin.send(Server.people.invite("{name}@example.com", Details { name, department_id, role }))
  anonymous().send(Server.reset.set_password(mailed_code(name, since), "a-password"))
  (signed_in(name), id_of(admin, name))
}

pub fn person_called(director: TestClient, name: Str) -> Person {
  everyone = director.send(Server.people.list())
  everyone.first_where(it => it.email == "{name}@example.com") else panic("not listed")
}

pub fn id_of(director: TestClient, name: Str) -> Text { person_called(director, name).id }

// Gives someone another role or department.
pub fn reassign(director: TestClient, name: Str, role: Role, department_id: Text?) {
  Person { id, details, .. } = person_called(director, name)
  _ = director.send(Server.people.update(id, Edit.of(details, Details {
    ..details,
    role,
    department_id,
  })))
}

pub fn set_policy(director: TestClient, limit: Amount, period_days: Days) {
  change = Edit.of(director.send(Server.policy.current()), Terms { limit, period_days })
  _ = director.send(Server.policy.update(change))
}

// ## Asking and deciding

// Returns the request's id.
pub fn ask_for(
  asker: TestClient,
  amount: Amount,
  supplier: Str = "Acme",
  reason: Str = "Paper",
) -> Text {
  asker.send(Server.asking.ask(supplier, amount, reason))
}

// The call that the page makes for someone who has been shown this total, and the usual limit.
pub fn approving(id: Str, total: Money) -> ExportCall<()> {
  Server.deciding.approve(Seen.of(Case { id, total, limit: 1_000 }))
}

pub fn refusing(id: Str, total: Money) -> ExportCall<()> {
  Server.deciding.refuse(Seen.of(Case { id, total, limit: 1_000 }), "")
}

pub fn accepting(id: Str, total: Money) -> ExportCall<()> {
  Server.overruns.accept(Seen.of(Case { id, total, limit: 1_000 }))
}

pub fn rejecting(id: Str, total: Money, reason: Str = "Too much") -> ExportCall<()> {
  Server.overruns.reject(Seen.of(Case { id, total, limit: 1_000 }), reason)
}

// What an approver sees on the screen of a waiting request.
pub fn seen_by(approver: TestClient, id: Str) -> Seen<Case> {
  seen_in(approver.send(Server.review.one(id)).review)
}

fn seen_in(shown: Review) -> Seen<Case> { Seen.of(shown.tally?.case else panic("it's waiting")) }

// Opens a request, and approves it at whatever total that shows.
pub fn approve(approver: TestClient, id: Str) {
  approver.send(Server.deciding.approve(seen_by(approver, id)))
}

// The same for an overrun.
pub fn accept(approver: TestClient, id: Str) {
  shown = approver.send(Server.review.one_invoice(id)).review
  approver.send(Server.overruns.accept(seen_in(shown)))
}

// Has Ann or someone else ask, and the director approve. Returns the request's id.
pub fn approved_for(
  office: Office,
  amount: Amount,
  supplier: Str = "Acme",
  asker: TestClient? = none,
) -> Text {
  id = ask_for(asker else office.ann, amount, supplier)
  approve(office.director, id)
  id
}

// Records an invoice, and returns its id.
pub fn bill_for(approver: TestClient, request_id: Str, number: Str, amount: Amount) -> Text {
  approver.send(Server.invoices.record(request_id, number, amount))
}

pub fn write_notes(approver: TestClient, request_id: Str, texts: [Str]) {
  for text in texts { approver.send(Server.notes.add(request_id, text)) }
}

// ## What the desk shows

// Newest first.
pub fn stages_of(asker: TestClient) -> List<Stage> {
  asker.send(Server.asking.mine()).map(request => request.stage)
}

// Oldest first.
pub fn turns_for(approver: TestClient) -> List<Turn> {
  approver.send(Server.queue.waiting()).map(it => it.turn)
}

// What each waiting request and overrun is weighed at, oldest first.
pub fn figures_for(approver: TestClient) -> List<Money> {
  approver.send(Server.queue.waiting()).map(it => it.case.total)
}

// The sums of what's approved and what's waiting, on the Totals screen.
pub fn totals_for(approver: TestClient) -> (Money, Money) {
  standings = approver.send(Server.totals.overview()).standings
  (standings.sum(it => it.approved), standings.sum(it => it.waiting))
}

// Each row of the screen's table as one line, without its empty cells.
pub fn rows_of(tab: BrowserTab) -> List<Text> {
  cells = tab.texts(css("tbody :is(td, th)"))
  width = tab.count(css("thead th"))
  cells.chunks(width).map(row => row.filter(cell => not cell.is_empty()).join(" | "))
}

// The styles that size the parts of the meter inside an element, and then place its limit.
pub fn meter_in(tab: BrowserTab, selector: Str) -> List<Text> {
  List.filled_by(tab.count(css("{selector} .meter > *")), i => {
    tab.attribute(css("{selector} .meter > :nth-child({i + 1})"), "style") else ""
  })
}

// ## Time

// The server is stopped meanwhile, which makes a long wait quick.
pub fn pass_time(time: Duration) {
  kill()
  wait(time)
  start([])
}

// How late a call joins a race, in tenths of a millisecond. A call takes about ten milliseconds, so
// they still overlap.
pub type Delay = Int where 0 <= it <= 50

pub fn hesitate(delay: Delay) { wait(1ms * delay / 10) }

// ## For tests that build a State by hand

pub const sample_time = Moment.from_seconds(1_800_000_000)

// Ann's waiting request, which she made at `sample_time`.
pub fn sample_request(amount: Amount) -> Request {
  Request {
    asker_id: "ann",
    asker_role: :employee,
    department_id: "design",
    supplier: "Acme",
    supplier_key: "acme",
    amount,
    reason: "Paper",
    asked_at: sample_time,
  }
}
