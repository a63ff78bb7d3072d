// People acting at the same moment. Their replies, and all that the desk shows afterward, have to
// be what the model gives if they go one at a time in some order.
//
// `simulate` gives even the shortest scene only about 16 orders. So each test also generates when
// its calls start, and each input runs the server's tasks in another order. A test has an `expect`
// for each way that it may end, so the summary says if one of them never came up.
import tasks
import server/scenarios
import ../share/money { Money }
import ./departments
import ./helpers { Delay, hesitate, invited, play, signed_in, totals_for, turns_for }
import ./model { Act, Model, Person, Post }
import ./totals
import ./twins { Twins }

fn office_of_two() -> Twins {
  director = signed_in("admin")
  design_id = director.send(Server.departments.add("Design"))
  var desk = Twins { model: Model { posts: Map() }, clients: Map(), team_ids: [design_id] }
  desk.model.posts[:admin] = Post { job: :director, team: none }
  desk.model.posts[:bea] = Post { job: :buyer, team: :design }
  desk.clients[:admin] = director
  desk.clients[:bea] = invited("bea", :buyer, design_id).0
  expect desk.attempt(:admin, :reassign(:admin, :director, :design))
  desk
}

type Move = (Person, Act)

type Delays = [Delay; 4]

// Makes the moves together, and returns which were allowed. The limit is 1,000.
fn race(edit desk: Twins, delays: Delays, moves: [Move]) -> List<Bool> {
  statuses = simulate(only: [], () => tasks.map_index(moves.size, i => {
    hesitate(delays[i])
    desk.status_of(moves[i].0, moves[i].1)
  }))

  expect statuses.all(status => status < 500)
  allowed = statuses.map(status => status == 200)
  explained = in_some_order(desk.model, List.filled_by(moves.size, i => (moves[i], allowed[i])))
  expect explained is not none
  if explained is some(model) { desk.model = model }
  desk.check_everything()
  allowed
}

// The model after the moves, in an order that allows just those that were allowed.
fn in_some_order(model: Model, outcomes: [(Move, Bool)]) -> Model? {
  if outcomes.is_empty() { return model }

  for i, ((person, act), was_allowed) in outcomes {
    var next = copy model
    if next.apply(person, act) != was_allowed { continue }
    if in_some_order(next, outcomes[..i] + outcomes[i + 1..]) is some(last) { return last }
  }

  none
}

fn after_moves(moves: [Move]) -> Twins {
  var desk = office_of_two()
  for (person, act) in moves { expect desk.attempt(person, act) }
  desk
}

fn approval(at: Int, total: Int, limit: Int = 1_000) -> Act { :handle(:approve, at, total, limit) }

fn approved_in(desk: Twins) -> Money {
  desk.clients[:admin].send(Server.totals.overview()).standings.sum(it => it.approved)
}

// In the next five, the buyer also sends the figures as they'd be after the other move. Otherwise
// they'd be stopped for being out of date, and the limit wouldn't be tried.
test "approvals race each other" (delays: Delays) with scenarios {
  set_time_limit(3m)
  play(() => {
    asking: Move = (:admin, :ask(:acme, 400))
    var desk = after_moves([asking, asking, asking, (:bea, approval(0, 400))])
    allowed = race(edit desk, delays, [
      (:bea, approval(1, 800)),
      (:bea, approval(2, 800)),
      (:bea, approval(1, 1_200)),
      (:bea, approval(2, 1_200)),
    ])
    expect approved_in(desk) == 800
    if allowed[0] { expect not allowed[1] } else { expect allowed[1] }
  })
}

test "a buyer's approval races a director's" (delays: Delays) with scenarios {
  set_time_limit(3m)
  play(() => {
    var desk = after_moves([(:admin, :ask(:acme, 600)), (:bea, :ask(:acme, 500))])
    allowed = race(edit desk, delays, [
      (:admin, approval(1, 500)),
      (:bea, approval(0, 600)),
      (:bea, approval(0, 1_100)),
    ])
    if allowed[0] { expect approved_in(desk) == 500 } else { expect approved_in(desk) == 600 }
  })
}

test "an approval races a merge" (delays: Delays) with scenarios {
  set_time_limit(3m)
  play(() => {
    var desk = after_moves([
      (:admin, :ask(:acme, 900)), (:bea, approval(0, 900)), (:admin, :ask(:inkwell, 200)),
    ])
    allowed = race(edit desk, delays, [
      (:admin, :merge(:inkwell, :acme)),
      (:bea, approval(1, 200)),
      (:bea, approval(1, 1_100)),
    ])
    if allowed[1] { expect approved_in(desk) == 1_100 } else { expect approved_in(desk) == 900 }
  })
}

test "an approval races a lower limit" (delays: Delays) with scenarios {
  set_time_limit(3m)
  play(() => {
    var desk = after_moves([(:admin, :ask(:acme, 600))])
    allowed = race(edit desk, delays, [
      (:admin, :set_policy(500, 30)),
      (:bea, approval(0, 600)),
      (:bea, approval(0, 600, limit: 500)),
    ])
    if allowed[1] { expect approved_in(desk) == 600 } else { expect approved_in(desk) == 0 }
  })
}

test "an approval races its asker's raising of the limit" (delays: Delays) with scenarios {
  set_time_limit(3m)
  play(() => {
    var desk = after_moves([(:admin, :ask(:acme, 600))])
    allowed = race(edit desk, delays, [
      (:admin, :set_policy(2_000, 30)),
      (:bea, approval(0, 600)),
      (:bea, approval(0, 600, limit: 2_000)),
    ])
    if allowed[1] { expect approved_in(desk) == 600 } else { expect approved_in(desk) == 0 }
  })
}

test "an approval races a withdrawal and a refusal" (delays: Delays) with scenarios {
  set_time_limit(3m)
  play(() => {
    var desk = after_moves([(:admin, :ask(:acme, 600))])
    allowed = race(edit desk, delays, [
      (:admin, desk.model.handling(:withdraw, 0)),
      (:bea, approval(0, 600)),
      (:bea, desk.model.handling(:refuse, 0)),
    ])
    expect allowed.count(it => it) == 1
    if allowed[1] { expect approved_in(desk) == 600 } else { expect approved_in(desk) == 0 }
  })
}

test "an approval races the buyer's demotion" (delays: Delays) with scenarios {
  set_time_limit(3m)
  play(() => {
    var desk = after_moves([(:admin, :ask(:acme, 600))])
    allowed = race(edit desk, delays, [
      (:admin, :reassign(:bea, :employee, :design)),
      (:bea, approval(0, 600)),
    ])
    if allowed[1] { expect approved_in(desk) == 600 } else { expect approved_in(desk) == 0 }
  })
}

// ## Invoices

// Makes the moves, and then Bo joins as a second buyer.
fn with_two_buyers(moves: [Move]) -> Twins {
  var desk = after_moves(moves)
  desk.model.posts[:bo] = Post { job: :buyer, team: none }
  desk.clients[:bo] = invited("bo", :buyer).0
  desk
}

fn acceptance(at: Int, total: Int) -> Act { :rule(true, at, 0, total, 1_000) }

test "an overrun races an approval" (delays: Delays) with scenarios {
  set_time_limit(3m)
  play(() => {
    var desk = with_two_buyers([
      (:admin, :ask(:acme, 600)), (:bea, approval(0, 600)), (:bea, :record(0, 1, 900)),
      (:admin, :ask(:acme, 300)),
    ])
    allowed = race(edit desk, delays, [
      (:bea, acceptance(0, 900)),
      (:bo, approval(1, 900)),
      (:bea, acceptance(0, 1_200)),
      (:bo, approval(1, 1_200)),
    ])
    expect approved_in(desk) == 900 and turns_for(desk.clients[:bo]) == [:directors]
    if allowed[0] { expect not allowed[1] } else { expect allowed[1] }
  })
}

test "an overrun's acceptance races that of a lookalike supplier's overrun" (delays: Delays)
    with scenarios {
  set_time_limit(3m)
  play(() => {
    var desk = with_two_buyers([
      (:admin, :ask(:acme, 600)), (:bea, approval(0, 600)), (:admin, :ask(:acne, 100)),
      (:bea, approval(1, 100)), (:bea, :record(0, 1, 800)), (:bea, :record(1, 1, 300)),
    ])
    allowed = race(edit desk, delays, [(:bea, acceptance(0, 800)), (:bo, acceptance(1, 300))])
    expect approved_in(desk) == 900
    if allowed[0] { expect not allowed[1] } else { expect allowed[1] }
  })
}

test "of two invoices that are recorded at once, the second sees the first" (delays: Delays)
    with scenarios {
  set_time_limit(3m)
  play(() => {
    var desk = with_two_buyers([(:admin, :ask(:acme, 600)), (:bea, approval(0, 600))])
    expect race(edit desk, delays, [(:bea, :record(0, 1, 400)), (:bo, :record(0, 2, 400))])
      == [true, true]
    expect totals_for(desk.clients[:bo]) == (600, 200)
  })
}

test "an invoice races the canceling of its approval, and one with the same number" (delays: Delays)
    with scenarios {
  set_time_limit(3m)
  play(() => {
    var desk = with_two_buyers([(:bea, :ask(:acme, 600)), (:admin, approval(0, 600))])
    allowed = race(edit desk, delays, [
      (:admin, desk.model.handling(:cancel, 0)),
      (:bo, :record(0, 1, 100)),
      (:bo, :record(0, 1, 101)),
    ])
    expect allowed.count(it => it) == 1
    if allowed[0] { expect approved_in(desk) == 0 } else { expect approved_in(desk) == 600 }
  })
}

test "an invoice races the voiding of the one before it" (delays: Delays) with scenarios {
  set_time_limit(3m)
  play(() => {
    var desk = after_moves([
      (:bea, :ask(:acme, 600)), (:admin, approval(0, 600)), (:admin, :record(0, 1, 500)),
    ])
    allowed = race(edit desk, delays, [(:admin, :void(0, 0)), (:admin, :record(0, 2, 300))])
    expect allowed[1]
    if allowed[0] {
      expect totals_for(desk.clients[:bea]) == (600, 0)
    } else {
      expect totals_for(desk.clients[:bea]) == (600, 200)
    }
  })
}
