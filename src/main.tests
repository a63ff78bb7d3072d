// Scenes run the real main on a simulated network, disk and clock.
import server/scenarios
import ./account { joined, signed_in }  // `joined` is for stet eval.
import ./helpers { Office, in_office, pass_time }
import ./model { Act, Job, Model, Person, Post, Shop, Team, Verb }
import ./twins { Twins }

// Starts the server and runs a scene. Put any settings that the server needs here, as in "LIMIT=5".
pub fn play(scene: fn()) {
  settings: [Str] = [
    "ADMIN_EMAIL=admin@example.com",
    "ADMIN_PASSWORD=a-password",
    "SMTP={scenarios.mail_relay_address("smtp")}",
    "MAIL_FROM=app@example.com",
    "SITE_URL=https://app.example",
  ]

  scenarios.run(main, settings: settings, scene)
}

// ## The desk against a plain model
// The amounts are small and time passes in steps of 10 hours, so that totals often cross the limit
// and approvals often leave the period.

type Dollars = Int where 1 <= it <= 4
type Limit = Int where 3 <= it <= 7
type Days = Int where 1 <= it <= 2
type Pick = Int where 0 <= it <= 2  // This counts back from the newest request.

type Step =
  | buy(Shop, Dollars, approver: Person)
  | ask(Shop, Dollars)
  | handle(Verb, Pick)
  | merge(Shop, into: Shop)
  | separate(Shop)
  | set_policy(Limit, Days)
  | reassign(Person, Job, Team?)
  | wait

fn twins_in(office: Office) -> Twins {
  staff: List<(Person, scenarios.TestClient, Post)> = [
    (:admin, office.director, Post { job: :director, team: none }),
    (:bea, office.buyer, Post { job: :buyer, team: :design }),
    (:ann, office.ann, Post { job: :employee, team: :design }),
    (:bo, office.bo, Post { job: :employee, team: :design }),
    (:cy, office.cy, Post { job: :employee, team: :sales }),
  ]

  Twins {
    model: Model { posts: Map.of(staff, it => (it.0, it.2)) },
    clients: Map.of(staff, it => (it.0, it.1)),
    team_ids: [office.design_id, office.sales_id],
  }
}

// Each person tries in turn until one is allowed, so that few steps leave the desk as it was.
fn pass_around(edit desk: Twins, first: Person, act: Act) {
  for turn in 0..Person.all.size {
    person = Person.all[(Int(first) + turn) % Person.all.size]
    if not desk.attempt(person, act) { continue }
    if act is :handle(_, at, _, _) { desk.check_request(person, at) }
    return
  }
}

fn take_step(edit desk: Twins, person: Person, step: Step) {
  count = desk.request_ids.size
  match step {
    :buy(shop, dollars, approver) => {
      pass_around(edit desk, person, :ask(shop, dollars))
      take_step(edit desk, approver, :handle(:approve, 0))
    }
    :ask(shop, dollars) => pass_around(edit desk, person, :ask(shop, dollars))
    :handle(verb, pick) => if pick < count {
      pass_around(edit desk, person, desk.model.handling(verb, count - 1 - pick))
    }
    :merge(shop, into) => pass_around(edit desk, person, :merge(shop, into))
    :separate(shop) => pass_around(edit desk, person, :separate(shop))
    :set_policy(limit, days) => pass_around(edit desk, person, :set_policy(limit, days))
    :reassign(other, job, team) => pass_around(edit desk, person, :reassign(other, job, team))
    :wait => pass_hours(edit desk, 10)
  }
}

fn pass_hours(edit desk: Twins, hours: Int) {
  pass_time(1h * hours)
  desk.model.hour += hours
}

test "the desk allows, refuses and shows just what the model does" (steps: [(Person, Step); 48])
    with scenarios {
  set_time_limit(10m)
  in_office(office => {
    var desk = twins_in(office)
    expect desk.attempt(:admin, :set_policy(5, 1))
    expect desk.attempt(:admin, :reassign(:admin, :director, :design))

    // That shortened the period. Its 30 days end at the first wait, so steps fall on both sides.
    pass_hours(edit desk, 710)
    for person in Person.all { desk.clients[person] = signed_in(person.name) }

    for (person, step) in steps {
      take_step(edit desk, person, step)
      desk.check_totals()
      desk.check_none_is_stranded()
      desk.check_lists(person)
    }

    desk.check_everything()
  })
}
