// The desk against a plain model. The amounts are small and time passes in steps of 10 hours, so
// that totals often cross the limit and approvals often leave the period.
import server/scenarios
import ./helpers { Office, in_office, joined, pass_time, play, signed_in }
import ./model { Act, Job, Model, Person, Post, Shop, Team, Verb }
import ./twins { Twins }

// `stet eval src/main.stet` looks in this file for its scene, and its lines can use `joined`.
fn play_for_eval(scene: fn()) { play(scene) }

type Dollars = Int where 1 <= it <= 4
type Limit = Int where 3 <= it <= 7
type Days = Int where 1 <= it <= 2
type Pick = Int where 0 <= it <= 2  // This counts back from the newest request.

type Step =
  | buy(Shop, Dollars, approver: Person)
  | ask(Shop, Dollars)
  | handle(Verb, Pick)
  | merge(Shop, into: Shop)
  | separate(Shop)
  | set_policy(Limit, Days)
  | reassign(Person, Job, Team?)
  | wait

fn twins_in(office: Office) -> Twins {
  staff: List<(Person, scenarios.TestClient, Post)> = [
    (:admin, office.director, Post { job: :director, team: none }),
    (:bea, office.buyer, Post { job: :buyer, team: :design }),
    (:ann, office.ann, Post { job: :employee, team: :design }),
    (:bo, office.bo, Post { job: :employee, team: :design }),
    (:cy, office.cy, Post { job: :employee, team: :sales }),
  ]

  Twins {
    model: Model { posts: Map.of(staff, it => (it.0, it.2)) },
    clients: Map.of(staff, it => (it.0, it.1)),
    team_ids: [office.design_id, office.sales_id],
  }
}

// Each person tries in turn until one is allowed, so that few steps leave the desk as it was.
fn pass_around(edit desk: Twins, first: Person, act: Act) {
  for turn in 0..Person.all.size {
    person = Person.all[(Int(first) + turn) % Person.all.size]
    if not desk.attempt(person, act) { continue }
    if act is :rule(true, at, _, _, _) and not desk.model.is_director(person) {
      // However its invoices are split or spread out, a buyer can't take a request over the limit.
      expect desk.model.requests[at].cost() <= desk.model.limit
    }

    if act is :handle(_, at, _, _) | :record(at, _, _) | :rule(_, at, _, _, _) | :void(at, _) {
      desk.check_request(person, at)
    }

    return
  }
}

fn take_step(edit desk: Twins, person: Person, step: Step) {
  count = desk.request_ids.size
  match step {
    :buy(shop, dollars, approver) => {
      pass_around(edit desk, person, :ask(shop, dollars))
      take_step(edit desk, approver, :handle(:approve, 0))
    }
    :ask(shop, dollars) => pass_around(edit desk, person, :ask(shop, dollars))
    :handle(verb, pick) => if pick < count {
      pass_around(edit desk, person, desk.model.handling(verb, count - 1 - pick))
    }
    :merge(shop, into) => pass_around(edit desk, person, :merge(shop, into))
    :separate(shop) => pass_around(edit desk, person, :separate(shop))
    :set_policy(limit, days) => pass_around(edit desk, person, :set_policy(limit, days))
    :reassign(other, job, team) => pass_around(edit desk, person, :reassign(other, job, team))
    :wait => pass_hours(edit desk, 10)
  }
}

fn pass_hours(edit desk: Twins, hours: Int) {
  pass_time(1h * hours)
  desk.model.hour += hours
}

// A session ends after 30 days.
fn pass_hours_and_sign_in(edit desk: Twins, hours: Int) {
  pass_hours(edit desk, hours)
  for person in Person.all { desk.clients[person] = signed_in(person.name) }
}

fn small_desk(office: Office) -> Twins {
  var desk = twins_in(office)
  expect desk.attempt(:admin, :set_policy(5, 1))
  expect desk.attempt(:admin, :reassign(:admin, :director, :design))

  // That shortened the period. Its 30 days end at the first wait, so steps fall on both sides.
  pass_hours_and_sign_in(edit desk, 710)
  desk
}

fn check_after_step(desk: Twins, person: Person) {
  desk.check_totals()
  desk.check_none_is_stranded()
  desk.check_lists(person)
}

test "the desk allows, refuses and shows just what the model does" (steps: [(Person, Step); 48])
    with scenarios {
  set_time_limit(10m)
  in_office(office => {
    var desk = small_desk(office)
    for (person, step) in steps {
      take_step(edit desk, person, step)
      check_after_step(desk, person)
    }

    desk.check_everything()
  })
}

// ## The same, with invoices

type Number = Int where 1 <= it <= 4

type InvoiceStep =
  | record_and_accept(Pick, Number, Dollars, approver: Person)
  | record(Pick, Number, Dollars)
  | rule(is_accepted: Bool, Pick)
  | void(Pick, invoice: Pick)
  | cancel(Pick)
  | buy(Shop, Dollars, approver: Person)
  | wait_longer
  | other(Step)

fn take_invoice_step(edit desk: Twins, person: Person, step: InvoiceStep) {
  newest = desk.request_ids.size - 1
  match step {
    :record_and_accept(pick, number, dollars, approver) => {
      take_invoice_step(edit desk, person, :record(pick, number, dollars))
      take_invoice_step(edit desk, approver, :rule(true, pick))
    }
    :record(pick, number, dollars) =>
      pass_around(edit desk, person, :record(newest - pick, number, dollars))
    :rule(is_accepted, pick) => if desk.invoice_ids.has(newest - pick) {
      pass_around(edit desk, person, desk.model.ruling(is_accepted, newest - pick))
    }
    :void(pick, back) => if desk.invoice_ids.get(newest - pick)?.size is some(count)
        and back < count {
      pass_around(edit desk, person, :void(newest - pick, count - 1 - back))
    }
    :cancel(pick) => take_step(edit desk, person, :handle(:cancel, pick))
    :buy(shop, dollars, approver) => take_step(edit desk, person, :buy(shop, dollars, approver))
    :wait_longer => pass_hours_and_sign_in(edit desk, 20)
    :other(plain) => take_step(edit desk, person, plain)
  }
}

test "the desk allows, refuses and shows just what the model does, on steps with invoices" (
  steps: [(Person, InvoiceStep); 40],
) with scenarios {
  set_time_limit(10m)
  in_office(office => {
    var desk = small_desk(office)

    // So that each Pick names a request.
    for (asker, shop) in [(Person.admin, Shop.acme), (:ann, :acne), (:bo, :acme)] {
      take_step(edit desk, asker, :buy(shop, 1, :bea))
    }

    for (person, step) in steps {
      take_invoice_step(edit desk, person, step)
      check_after_step(desk, person)
    }

    desk.check_everything()
  })
}
