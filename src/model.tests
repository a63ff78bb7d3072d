// A plain model of the desk, written from SPEC.md and NOTES.md. It shares no code with the server.
// main.tests compares the two on generated steps.

pub type Person = bea | ann | admin | cy | bo
pub type Job = buyer | director | employee
pub type Team = design | sales
pub type Shop = acme | acne | anne | inkwell
pub type Verb = approve | refuse | withdraw | cancel | note
pub type Progress = waiting | approved | refused | withdrawn | canceled

// A request is named by its place in the list. `total` and `limit` are what the person had seen.
pub type Act =
  | ask(Shop, dollars: Int)
  | handle(Verb, at: Int, total: Int, limit: Int)
  | merge(Shop, into: Shop)
  | separate(Shop)
  | set_policy(limit: Int, days: Int)
  | reassign(Person, Job, Team?)

pub data Post { job: Job, team: Team? }

// What a request is weighed against.
pub data Grounds { counted: List<Int>, total: Int, limit: Int, days: Int }

pub data Asked {
  asker: Person,
  team: Team,
  shop: Shop,
  dollars: Int,
  stage: Progress = :waiting,
  decided_hour: Int = 0,
  grounds: Grounds? = none,
  note_count: Int = 0,
}

pub data Model {
  posts: Map<Person, Post>,
  limit: Int = 1_000,
  days: Int = 30,
  hour: Int = 0,
  main_shops: Map<Shop, Shop> = Map(),
  loosened_hours: Map<Person, Int> = Map(),
  requests: List<Asked> = [],
}

pub fn Model.is_approver(self, person: Person) -> Bool { @posts[person].job is not :employee }
pub fn Model.is_director(self, person: Person) -> Bool { @posts[person].job is :director }

pub fn Model.counts(self, asked: Asked) -> Bool {
  asked.stage is :approved and @hour - asked.decided_hour < 24 * @days
}

pub fn Model.weigh(self, asked: Asked) -> Grounds {
  var grounds = Grounds { counted: [], total: asked.dollars, limit: @limit, days: @days }
  for at, other in @requests {
    if @counts(other)
        and other.team == asked.team
        and @main_shops[other.shop] == @main_shops[asked.shop] {
      grounds.counted.push(at)
      grounds.total += other.dollars
    }
  }

  grounds
}

// Acne is a typo away from both of its neighbors, which aren't like each other.
const alike_names: [(Shop, Shop)] = [(:acme, :acne), (:acne, :acme), (:acne, :anne), (:anne, :acne)]

fn Model.are_merged(self, shop: Shop, other: Shop) -> Bool {
  @main_shops.get(shop) == @main_shops.get(other)
}

pub fn Model.total_with_lookalikes(self, asked: Asked) -> Int {
  var total = asked.dollars
  for other in @requests {
    is_alike = @are_merged(asked.shop, other.shop)
      or alike_names.any(((a, b)) => @are_merged(asked.shop, a) and @are_merged(other.shop, b))
    if @counts(other) and other.team == asked.team and is_alike { total += other.dollars }
  }

  total
}

pub fn Model.has_loosened(self, person: Person) -> Bool {
  @loosened_hours.get(person) is some(hour) and @hour - hour < 24 * 30
}

pub fn Model.needs_director(self, asked: Asked) -> Bool {
  @total_with_lookalikes(asked) > @limit or @has_loosened(asked.asker)
}

pub fn Model.may_decide(self, person: Person, asked: Asked) -> Bool {
  person != asked.asker
    and (@is_director(person) or (@is_approver(person) and not @needs_director(asked)))
}

// The act of someone who has just looked at the request.
pub fn Model.handling(self, verb: Verb, at: Int) -> Act {
  :handle(verb, at, @weigh(@requests[at]).total, @limit)
}

// Returns false, and changes nothing, if the desk should refuse.
pub fn Model.apply(edit self, person: Person, act: Act) -> Bool {
  match act {
    :ask(shop, dollars) => {
      team = @posts[person].team else return false
      if not @main_shops.has(shop) { @main_shops[shop] = shop }
      @requests.push(Asked { asker: person, team, shop, dollars })
    }
    :handle(verb, at, total, limit) => {
      @requests[at] = @handled(person, verb, @requests[at], (total, limit)) else return false
    }
    :merge(shop, into) if @is_approver(person) => {
      if @main_shops.get(shop) != shop or @main_shops.get(into) != into { return false }
      for name in Shop.all {
        if @main_shops.get(name) == shop { @main_shops[name] = into }
      }
    }
    :separate(shop) if @is_director(person) and @main_shops.has(shop) => @main_shops[shop] = shop
    :set_policy(limit, days) if @is_director(person) => {
      if limit > @limit or days < @days { @loosened_hours[person] = @hour }
      (@limit, @days) = (limit, days)
    }
    :reassign(other, job, team) if @is_director(person) => {
      if other == person and job is not :director { return false }
      if other == person and @posts[person].team is some(was) and team != was {
        @loosened_hours[person] = @hour
      }

      @posts[other] = Post { job, team }
    }
    else => return false
  }

  true
}

// The request as it should be afterward, or none if the desk should refuse.
fn Model.handled(self, person: Person, verb: Verb, asked: Asked, seen: (Int, Int)) -> Asked? {
  grounds = @weigh(asked)
  may_decide = @may_decide(person, asked) and seen == (grounds.total, grounds.limit)
  is_own = person == asked.asker
  match (verb, asked.stage) {
    (:approve, :waiting) if may_decide => Asked {
      ..asked,
      stage: :approved,
      decided_hour: @hour,
      grounds,
    }
    (:refuse, :waiting) if may_decide => Asked { ..asked, stage: :refused, grounds }
    (:withdraw, :waiting) if is_own => Asked { ..asked, stage: :withdrawn }
    (:cancel, :approved) if @is_director(person) and not is_own => Asked {
      ..asked,
      stage: :canceled,
    }
    (:note, _) if @is_approver(person) and not is_own => Asked {
      ..asked,
      note_count: asked.note_count + 1,
    }
    else => none
  }
}
