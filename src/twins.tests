// The real desk and its model, side by side.
import calls { Edit, Seen }
import extra/data_table { Query }
import server/scenarios { TestClient }
import ../share/money { Money }
import ./asking
import ./deciding { Case }
import ./helpers { person_called }
import ./invoices
import ./ledger
import ./model { Act, Asked, Grounds, Model, Person, Shop, Team }
import ./notes
import ./overruns
import ./people { Details }
import ./policy { Terms }
import ./queue
import ./referral { Referral }
import ./review { RequestReview, Tally }
import ./roles { Role }
import ./suppliers
import ./totals

pub data Twins {
  model: Model,
  clients: Map<Person, TestClient>,
  team_ids: List<Text>,
  request_ids: List<Text> = [],
  invoice_ids: Map<Int, List<Text>> = Map(),  // by their request's place
}

fn money_of(dollars: Int) -> Money { Money.units(dollars * 100) }

// Has the person try this on both, and returns whether it was allowed.
pub fn Twins.attempt(edit self, person: Person, act: Act) -> Bool {
  status = @status_of(person, act)
  is_allowed = @model.apply(person, act)
  expect status < 500 and (status == 200) == is_allowed
  if is_allowed and act is :ask(_, _) {
    @request_ids.push(@clients[person].send(Server.asking.mine())[0].id)
  }

  if is_allowed and act is :record(at, _, _) {
    shown = @clients[person].send(Server.review.one(@request_ids[at]))
    @invoice_ids[at] = shown.invoicing.invoices.map(it => it.id)
  }

  is_allowed
}

// Sends an act to the real desk alone.
pub fn Twins.status_of(self, person: Person, act: Act) -> Int {
  client = @clients[person]
  reply = match act {
    :ask(shop, dollars) => {
      name = if dollars % 2 == 0 {
        Text(shop.name)
      } else {
        "The {shop.name.upper_ascii()} Co.Ltd."
      }

      client.post_call(Server.asking.ask(name, money_of(dollars), "Paper"))
    }
    :handle(verb, at, total, limit) => {
      id = @request_ids[at]
      seen = Seen.of(Case { id, total: money_of(total), limit: money_of(limit) })
      client.post_call(match verb {
        :approve => Server.deciding.approve(seen)
        :refuse => Server.deciding.refuse(seen, "")
        :withdraw => Server.asking.withdraw(id)
        :cancel => Server.deciding.cancel(id, "")
        :note => Server.notes.add(id, @model.next_note())
      })
    }
    :record(at, number, dollars) => {
      spelled = if dollars % 2 == 0 { "INV-{number}" } else { " inv - {number}" }
      client.post_call(Server.invoices.record(@request_ids[at], spelled, money_of(dollars)))
    }
    :rule(is_accepted, at, nth, total, limit) => {
      seen =
        Seen.of(Case { id: @invoice_ids[at][nth], total: money_of(total), limit: money_of(limit) })
      client.post_call(
        if is_accepted { Server.overruns.accept(seen) } else { Server.overruns.reject(seen, "No") }
      )
    }
    :void(at, nth) => client.post_call(Server.invoices.void(@invoice_ids[at][nth], "Wrong"))
    :merge(shop, into) => client.post_call(Server.suppliers.merge(shop.name, into.name))
    :separate(shop) => client.post_call(Server.suppliers.separate(shop.name))
    :set_policy(limit, days) => {
      change = Edit.of(@terms(), Terms { limit: money_of(limit), period_days: days })
      client.post_call(Server.policy.update(change))
    }
    :reassign(other, job, team) => {
      listed = person_called(@director(), other.name)
      role = Role.from_name(job.name) else panic("each job is a role")
      details = Details {
        ..listed.details,
        role,
        department_id: team.map(it => @team_ids[Int(it)]),
      }

      client.post_call(Server.people.update(listed.id, Edit.of(listed.details, details)))
    }
  }

  reply.status()
}

fn Twins.terms(self) -> Terms {
  Terms { limit: money_of(@model.limit), period_days: @model.days }
}

fn Twins.director(self) -> TestClient {
  @clients[
    @clients.keys().first_where(it => @model.is_director(it)) else panic("one is always left")
  ]
}

// ## Comparing what they show

pub fn Twins.check_everything(self) {
  @check_totals()
  @check_none_is_stranded()
  @check_ledger()
  for person in @clients.keys() {
    @check_lists(person)
    if @model.is_approver(person) { @check_search(person) }
    for at in 0..@request_ids.size { @check_request(person, at) }
  }
}

pub fn Twins.check_totals(self) {
  var expected = Map<(Text, Text), (Money, Money)>()
  for asked in @model.requests {
    pair = (@team_ids[Int(asked.team)], Text(@model.main_shops[asked.shop].name))
    if @model.counting(asked) > 0 {
      expected.get_or_insert(pair, (0, 0)).0 += money_of(@model.counting(asked))
    }

    if asked.is_in_queue() {
      dollars = if asked.stage is :waiting { asked.dollars } else { asked.waiting_excess() }
      expected.get_or_insert(pair, (0, 0)).1 += money_of(dollars)
    }
  }

  shown = @director().send(Server.totals.overview())
  expect shown.terms == @terms() and shown.standings.size == expected.size
  for it in shown.standings {
    expect expected.get((it.department_id, it.supplier_key)) == (it.approved, it.waiting)
  }
}

fn Twins.check_ledger(self) {
  rows = @director().send(Server.ledger.page(Query { sort: "asked_at", page_size: 100 })).rows
  expect rows.map(it => (it.invoiced else 0, Int(it.invoice_numbers.size))) == @model.requests.map(
    it => (
      money_of(it.dollars_in([:accepted])),
      Int(it.invoices.count(one => one.stage is :accepted)),
    )
  )
  expect rows.map(it => it.is_invoice_waiting) == @model.requests.map(it => it.waiting_excess() > 0)
}

fn Twins.check_search(self, person: Person) {
  for search in ["", "paper", "why", "#1?", "why sales", "#0? #1?", "#2 design", "bo"] {
    var expected = List<(Text, Int, Text?)>()
    words = search.words().list()
    for at, asked in @model.requests {
      if not @model.is_found(person, asked, words) { continue }
      written = @model.notes_for(person, asked)
      latest = written.last_where(text => words.any(word => text.lower_ascii().contains(word)))
      expected.push((@request_ids[at], written.size, latest))
    }

    query = Query { search, sort: "asked_at", page_size: 100 }
    rows = @clients[person].send(Server.ledger.page(query)).rows
    expect rows.map(it => (it.id, it.notes.count, it.notes.excerpt?.text)) == expected
  }
}

// If anyone may decide a request or an overrun, then someone is told that it's waiting for them.
pub fn Twins.check_none_is_stranded(self) {
  var taken = Set<Text>()
  for person, client in @clients {
    if not @model.is_approver(person) { continue }
    for it in client.send(Server.queue.waiting()) {
      if it.turn is :yours { taken.add(it.request.id) }
    }
  }

  for at, asked in @model.requests {
    if asked.is_in_queue() and @clients.any((person, _) => @model.may_decide(person, asked)) {
      expect taken.has(@request_ids[at])
    }
  }
}

// Their own requests, and the queue if they may see it.
pub fn Twins.check_lists(self, person: Person) {
  var own = List<(Text, Money, Text)>(), waiting = List<(Text, Money, Bool)>()
  for at, asked in @model.requests {
    id = @request_ids[at]
    if asked.asker == person {
      own.insert(0, (id, money_of(asked.dollars), asked.stage.name))
    }
  }

  for at in @model.arrivals {
    asked = @model.requests[at]
    if asked.is_in_queue() {
      waiting.push(
        (@request_ids[at], money_of(@model.weigh(asked).total), @model.may_decide(person, asked))
      )
    }
  }

  client = @clients[person]
  expect client.send(Server.asking.mine()).map(it => (it.id, Money(it.amount), Text(it.stage.name)))
    == own
  if @model.is_approver(person) {
    shown = client.send(Server.queue.waiting())
    expect shown.map(it => (it.request.id, it.case.total, it.turn is :yours | :buyers)) == waiting
    for it in shown {
      asked = @model.requests[@request_ids.find(it.request.id) else panic("it was just compared")]
      @check_referral(asked, true, it.referral)
      expect (it.overrun?.excess else 0) == money_of(asked.waiting_excess())
      expect it.notes.count == @model.notes_for(person, asked).size
      expect it.notes.excerpt?.text == @model.notes_for(person, asked).last()
      expect not (it.turn is :buyers and @model.needs_director(asked))
    }
  } else {
    expect client.send(Server.queue.waiting()) fails e and e.kind is :forbidden
  }
}

fn Twins.check_referral(self, asked: Asked, is_waiting: Bool, shown: Referral) {
  sum = @model.total_with_lookalikes(asked)
  expect (shown.held_until is not none) == (is_waiting and @model.has_loosened(asked.asker))
  expect shown.with_lookalikes
    == if is_waiting and sum > @model.limit { some(money_of(sum)) } else { none }
}

pub fn Twins.check_request(self, person: Person, at: Int) {
  (asked, reviewing) = (@model.requests[at], Server.review.one(@request_ids[at]))
  if not @model.is_approver(person) {
    expect @clients[person].send(reviewing) fails e and e.kind is :forbidden
    return
  }

  RequestReview { review: shown, invoicing, .. } = @clients[person].send(reviewing)
  expect shown.request.stage.name == asked.stage.name
  @check_referral(asked, asked.stage is :waiting, shown.referral)
  @check_lookalikes(asked, asked.stage is :waiting, shown.with_lookalikes)
  expect shown.notes.map(written => written.map(it => it.text))
    == if asked.asker == person { none } else { some(asked.notes) }

  expected = if asked.stage is :waiting { some(@model.weigh(asked)) } else { asked.grounds }
  @check_tally(@request_ids[at], shown.tally, expected)

  expect invoicing.cost == money_of(asked.cost())
  expect invoicing.invoices.map(it => (it.amount, it.stage.name))
    == asked.invoices.map(it => (money_of(it.dollars), it.stage.name))
  for nth, billed in asked.invoices {
    (id, is_waiting) = (invoicing.invoices[nth].id, billed.stage is :waiting)
    screen = @clients[person].send(Server.review.one_invoice(id)).review
    @check_referral(asked, is_waiting, screen.referral)
    @check_lookalikes(asked, is_waiting, screen.with_lookalikes)
    @check_tally(
      id,
      screen.tally,
      if is_waiting { some(@model.weigh(asked)) } else { billed.grounds },
    )
  }
}

fn Twins.check_tally(self, id: Str, shown: Tally?, expected: Grounds?) {
  expect (shown is none) == (expected is none)
  (some(tally), some(grounds)) = (shown, expected) else return
  expect tally.case == Case { id, total: money_of(grounds.total), limit: money_of(grounds.limit) }
  expect tally.period_days == grounds.days
  expect tally.counted.map(it => it.id).sorted() == grounds.counted.map(it => @request_ids[it])
  expect tally.excesses.map(it => (it.request.id, it.invoice.excess)).sorted_by(it => it.0)
    == grounds.excesses.map(it => (@request_ids[it.0], money_of(it.1)))
}

// If the lookalikes add to a sum that's over the limit, their lines are what they add.
fn Twins.check_lookalikes(self, asked: Asked, is_waiting: Bool, shown: Tally?) {
  sum = @model.total_with_lookalikes(asked)
  added = if is_waiting and sum > @model.limit { sum - @model.weigh(asked).total } else { 0 }
  listed =
    shown.map(it => it.counted.sum(one => one.amount) + it.excesses.sum(one => one.invoice.excess))
  expect listed == if added > 0 { some(money_of(added)) } else { none }
}
