// A plain model of the desk, written from SPEC.md and NOTES.md. It shares no code with the server.
// main.tests compares the two on generated steps.

pub type Person = bea | ann | admin | cy | bo
pub type Job = buyer | director | employee
pub type Team = design | sales
pub type Shop = acme | acne | anne | inkwell
pub type Verb = approve | refuse | withdraw | cancel | note
pub type Outcome = waiting | accepted | rejected | voided
pub type Progress = waiting | approved | refused | withdrawn | canceled

// A request is named by its place in the list, and an invoice by its place on that request. `total`
// and `limit` are what the person had seen.
pub type Act =
  | ask(Shop, dollars: Int)
  | handle(Verb, at: Int, total: Int, limit: Int)
  | record(at: Int, number: Int, dollars: Int)
  | rule(is_accepted: Bool, at: Int, nth: Int, total: Int, limit: Int)
  | void(at: Int, nth: Int)
  | merge(Shop, into: Shop)
  | separate(Shop)
  | set_policy(limit: Int, days: Int)
  | reassign(Person, Job, Team?)

pub data Post { job: Job, team: Team? }

// What a request or an overrun is weighed against. An excess is its request's place and its
// dollars.
pub data Grounds {
  counted: List<Int>,
  excesses: List<(Int, Int)> = [],
  total: Int,
  limit: Int,
  days: Int,
}

// `raised` is how much the cost went up when it was accepted.
pub data Billed {
  number: Int,
  dollars: Int,
  stage: Outcome = :waiting,
  raised: Int = 0,
  accepted_hour: Int = 0,
  grounds: Grounds? = none,
}

pub data Asked {
  asker: Person,
  team: Team,
  shop: Shop,
  dollars: Int,
  stage: Progress = :waiting,
  decided_hour: Int = 0,
  grounds: Grounds? = none,
  notes: List<Text> = [],
  invoices: List<Billed> = [],
}

pub fn Asked.dollars_in(self, stages: [Outcome]) -> Int {
  @invoices.filter(it => stages.has(it.stage)).sum(it => it.dollars)
}

pub fn Asked.cost(self) -> Int { max(@dollars, @dollars_in([:accepted])) }

// What its waiting invoice would add to its cost, or 0 if it has none.
pub fn Asked.waiting_excess(self) -> Int {
  max(@dollars, @dollars_in([:accepted, :waiting])) - @cost()
}

// Whether it, or an invoice on it, is waiting for a decision.
pub fn Asked.is_in_queue(self) -> Bool { @stage is :waiting or @waiting_excess() > 0 }

pub data Model {
  posts: Map<Person, Post>,
  limit: Int = 1_000,
  days: Int = 30,
  hour: Int = 0,
  main_shops: Map<Shop, Shop> = Map(),
  loosened_hours: Map<Person, Int> = Map(),
  requests: List<Asked> = [],
  arrivals: List<Int> = [],  // the requests, by when they were made or last had an invoice recorded
}

pub fn Model.is_approver(self, person: Person) -> Bool { @posts[person].job is not :employee }
pub fn Model.is_director(self, person: Person) -> Bool { @posts[person].job is :director }

pub fn Model.counts(self, asked: Asked) -> Bool {
  asked.stage is :approved and @hour - asked.decided_hour < 24 * @days
}

fn Model.recent_excesses(self, asked: Asked) -> List<Int> {
  asked.invoices
    .filter(it => it.stage is :accepted and it.raised > 0 and @hour - it.accepted_hour < 24 * @days)
    .map(it => it.raised)
}

// How much of a request's cost is in the period.
pub fn Model.counting(self, asked: Asked) -> Int {
  @recent_excesses(asked).sum() + if @counts(asked) { asked.dollars } else { 0 }
}

// What the request, or else its waiting invoice, is weighed at on top of the rolling total.
fn Model.weight(self, asked: Asked) -> Int {
  if asked.stage is :waiting { return asked.dollars }
  asked.waiting_excess() + asked.cost() - @counting(asked)
}

pub fn Model.weigh(self, asked: Asked) -> Grounds {
  var grounds = Grounds { counted: [], total: @weight(asked), limit: @limit, days: @days }
  for at, other in @requests {
    if other.team == asked.team and @main_shops[other.shop] == @main_shops[asked.shop] {
      if @counts(other) { grounds.counted.push(at) }
      for dollars in @recent_excesses(other) { grounds.excesses.push((at, dollars)) }
      grounds.total += @counting(other)
    }
  }

  grounds
}

// Acne is a typo away from both of its neighbors, which aren't like each other.
const alike_names: [(Shop, Shop)] = [(:acme, :acne), (:acne, :acme), (:acne, :anne), (:anne, :acne)]

fn Model.are_merged(self, shop: Shop, other: Shop) -> Bool {
  @main_shops.get(shop) == @main_shops.get(other)
}

pub fn Model.total_with_lookalikes(self, asked: Asked) -> Int {
  var total = @weight(asked)
  for other in @requests {
    is_alike = @are_merged(asked.shop, other.shop)
      or alike_names.any(((a, b)) => @are_merged(asked.shop, a) and @are_merged(other.shop, b))
    if other.team == asked.team and is_alike { total += @counting(other) }
  }

  total
}

pub fn Model.has_loosened(self, person: Person) -> Bool {
  @loosened_hours.get(person) is some(hour) and @hour - hour < 24 * 30
}

pub fn Model.needs_director(self, asked: Asked) -> Bool {
  @total_with_lookalikes(asked) > @limit or @has_loosened(asked.asker)
}

pub fn Model.may_decide(self, person: Person, asked: Asked) -> Bool {
  person != asked.asker
    and (@is_director(person) or (@is_approver(person) and not @needs_director(asked)))
}

// No two notes are the same, so one that's shown on the wrong row is noticed.
pub fn Model.next_note(self) -> Text { "Why #{@requests.sum(it => it.notes.size)}?" }

pub fn Model.notes_for(self, person: Person, asked: Asked) -> List<Text> {
  if person == asked.asker { [] } else { asked.notes }
}

// Whether a search finds a request. The words are in lower case, and none is in a supplier's name,
// an amount or an invoice's number.
pub fn Model.is_found(self, person: Person, asked: Asked, words: [Str]) -> Bool {
  texts = @notes_for(person, asked) + ["{asked.asker.name} {asked.team.name} Paper"]
  words.all(word => texts.any(text => text.lower_ascii().contains(word)))
}

// The act of someone who has just looked at the request.
pub fn Model.handling(self, verb: Verb, at: Int) -> Act {
  :handle(verb, at, @weigh(@requests[at]).total, @limit)
}

// The same for its latest invoice.
pub fn Model.ruling(self, is_accepted: Bool, at: Int) -> Act {
  :rule(is_accepted, at, @requests[at].invoices.size - 1, @weigh(@requests[at]).total, @limit)
}

// Returns false, and changes nothing, if the desk should refuse.
pub fn Model.apply(edit self, person: Person, act: Act) -> Bool {
  match act {
    :ask(shop, dollars) => {
      team = @posts[person].team else return false
      if not @main_shops.has(shop) { @main_shops[shop] = shop }
      @arrivals.push(@requests.size)
      @requests.push(Asked { asker: person, team, shop, dollars })
    }
    :handle(verb, at, total, limit) => {
      @requests[at] = @handled(person, verb, @requests[at], (total, limit)) else return false
    }
    :record(at, number, dollars) => {
      @requests[at] = @recorded(person, @requests[at], Billed { number, dollars }) else return false
      @arrivals = @arrivals.filter(it => it != at) + [at]
    }
    :rule(is_accepted, at, nth, total, limit) => {
      @requests[at] =
        @ruled(person, is_accepted, @requests[at], nth, (total, limit)) else return false
    }
    :void(at, nth) if @is_director(person) and person != @requests[at].asker => {
      edit asked = @requests[at]
      latest = asked.invoices.find_last_where(it => it.stage is :accepted)
      if asked.is_in_queue() or latest != nth { return false }
      asked.invoices[nth].stage = :voided
    }
    :merge(shop, into) if @is_approver(person) => {
      if @main_shops.get(shop) != shop or @main_shops.get(into) != into { return false }
      for name in Shop.all {
        if @main_shops.get(name) == shop { @main_shops[name] = into }
      }
    }
    :separate(shop) if @is_director(person) and @main_shops.has(shop) => @main_shops[shop] = shop
    :set_policy(limit, days) if @is_director(person) => {
      if limit > @limit or days < @days { @loosened_hours[person] = @hour }
      (@limit, @days) = (limit, days)
    }
    :reassign(other, job, team) if @is_director(person) => {
      if other == person and job is not :director { return false }
      if other == person and @posts[person].team is some(was) and team != was {
        @loosened_hours[person] = @hour
      }

      @posts[other] = Post { job, team }
    }
    else => return false
  }

  true
}

// The request as it should be afterward, or none if the desk should refuse.
fn Model.handled(self, person: Person, verb: Verb, asked: Asked, seen: (Int, Int)) -> Asked? {
  grounds = @weigh(asked)
  may_decide = @may_decide(person, asked) and seen == (grounds.total, grounds.limit)
  is_own = person == asked.asker
  is_invoiced = asked.dollars_in([:accepted, :waiting]) > 0
  match (verb, asked.stage) {
    (:approve, :waiting) if may_decide => Asked {
      ..asked,
      stage: :approved,
      decided_hour: @hour,
      grounds,
    }
    (:refuse, :waiting) if may_decide => Asked { ..asked, stage: :refused, grounds }
    (:withdraw, :waiting) if is_own => Asked { ..asked, stage: :withdrawn }
    (:cancel, :approved) if @is_director(person) and not is_own and not is_invoiced => Asked {
      ..asked,
      stage: :canceled,
    }
    (:note, _) if @is_approver(person) and not is_own => Asked {
      ..asked,
      notes: asked.notes + [@next_note()],
    }
    else => none
  }
}

fn Model.recorded(self, person: Person, take asked: Asked, invoice: Billed) -> Asked? {
  is_taken = asked.invoices.any(it => it.number == invoice.number and it.stage is :accepted)
  if not @is_approver(person) or person == asked.asker { return none }
  if asked.stage is not :approved or asked.is_in_queue() or is_taken { return none }

  asked.invoices.push(invoice)
  if asked.waiting_excess() == 0 { asked.invoices[asked.invoices.size - 1].stage = :accepted }
  asked
}

fn Model.ruled(
  self,
  person: Person,
  is_accepted: Bool,
  take asked: Asked,
  nth: Int,
  seen: (Int, Int),
) -> Asked? {
  (grounds, raised) = (@weigh(asked), asked.waiting_excess())
  if asked.invoices[nth].stage is not :waiting or not @may_decide(person, asked) { return none }
  if seen != (grounds.total, grounds.limit) { return none }

  stage: Outcome = if is_accepted { :accepted } else { :rejected }
  asked.invoices[nth] = Billed {
    ..asked.invoices[nth],
    stage,
    raised,
    accepted_hour: @hour,
    grounds,
  }

  asked
}
