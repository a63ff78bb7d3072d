// Scenes run the real main on a simulated network, disk and clock.
import calls { Seen }
import server/scenarios
import ../share/money { Money }
import ./account { joined }  // so that stet eval has it
import ./asking
import ./deciding { Case }
import ./helpers { Office, ask_for, in_office, pass_time }
import ./policy { set_policy }
import ./request { Stage }
import ./review

// Starts the server and runs a scene. Put any settings that the server needs here, as in "LIMIT=5".
pub fn play(scene: fn()) {
  settings: [Str] = [
    "ADMIN_EMAIL=admin@example.com",
    "ADMIN_PASSWORD=a-password",
    "SMTP={scenarios.mail_relay_address("smtp")}",
    "MAIL_FROM=app@example.com",
    "SITE_URL=https://app.example",
  ]

  scenarios.run(main, settings: settings, scene)
}

// ## The desk against a plain model
// The model shares no code with the server. Its limit is 5, its period is 24 hours, and time passes
// in steps of 10 hours.

type Person = ann | cy | buyer | director
type Shop = acme | inkwell
type Dollars = Int where 1 <= it <= 4
type Pick = Int where 0 <= it <= 2  // This counts back from the newest request.
type Verb = approve | refuse | withdraw | cancel
type Step = ask(Person, Shop, Dollars) | act(Verb, Person, Pick) | buy(Shop, Dollars) | wait

data Modeled {
  id: Text,
  asker: Person,
  shop: Shop,
  dollars: Int,
  stage: Stage = :waiting,
  hour: Int = 0,
}

data Model { requests: List<Modeled> = [], hour: Int = 0 }

// Cy is the only asker who isn't in Design.
fn Model.total_with(self, asked: Modeled) -> Int {
  counted = @requests.filter(
    other => other.stage is :approved
      and @hour - other.hour < 24
      and other.shop == asked.shop
      and (other.asker is :cy) == (asked.asker is :cy)
  )
  counted.sum(other => other.dollars) + asked.dollars
}

// The stage that the request moves to, or none if the step should be refused.
fn Model.outcome(self, verb: Verb, person: Person, asked: Modeled) -> Stage? {
  may_decide = person != asked.asker
    and (person is :director or (person is :buyer and @total_with(asked) <= 5))
  match (verb, asked.stage) {
    (:approve, :waiting) if may_decide => :approved
    (:refuse, :waiting) if may_decide => :refused
    (:withdraw, :waiting) if person == asked.asker => :withdrawn
    (:cancel, :approved) if person is :director => :canceled
    else => none
  }
}

fn Model.ask(edit self, office: Office, asker: Person, shop: Shop, dollars: Dollars) {
  if asker is :director { return }  // They have no department.
  id = ask_for(client_of(office, asker), Money.units(dollars * 100), shop.name)
  @requests.push(Modeled { id, asker, shop, dollars })
}

fn Model.act(edit self, office: Office, verb: Verb, person: Person, pick: Pick) {
  if pick >= @requests.size { return }
  at = @requests.size - 1 - pick
  asked = copy @requests[at]
  seen = Seen.of(Case { id: asked.id, total: Money.units(@total_with(asked) * 100), limit: 5 })
  reply = client_of(office, person).post_call(match verb {
    :approve => Server.deciding.approve(seen)
    :refuse => Server.deciding.refuse(seen, "")
    :withdraw => Server.asking.withdraw(asked.id)
    :cancel => Server.deciding.cancel(asked.id, "")
  })

  outcome = @outcome(verb, person, asked)
  expect reply.status() < 500 and (reply.status() == 200) == (outcome is not none)
  stage = outcome else return
  @requests[at] = Modeled { ..asked, stage, hour: @hour }

  // A decided request's total is added up from the requests that are listed with it.
  saved = office.director.send(Server.review.one(asked.id))
  expect saved.request.stage == stage
  if verb is :approve | :refuse { expect saved.tally?.case == seen.value }
}

fn client_of(office: Office, person: Person) -> scenarios.TestClient {
  match person {
    :ann => office.ann
    :cy => office.cy
    :buyer => office.buyer
    :director => office.director
  }
}

test "the desk allows and refuses just what the model does" (steps: [Step; 24]) with scenarios {
  set_time_limit(5m)
  in_office(office => {
    set_policy(office.director, 5, 1)
    var model = Model {}
    for step in steps {
      match step {
        :ask(asker, shop, dollars) => model.ask(office, asker, shop, dollars)
        :act(verb, person, pick) => model.act(office, verb, person, pick)
        :buy(shop, dollars) => {
          model.ask(office, :ann, shop, dollars)
          model.act(office, :approve, :buyer, 0)
        }
        :wait => {
          pass_time(10h)
          model.hour += 10
        }
      }
    }
  })
}
