// A request is weighed together with the suppliers that it's warned of.
import tasks
import server/scenarios
import ./deciding
import ./helpers { Delay, approving, ask_for, hesitate, in_office, refusing, stages_of, turns_for }
import ./people { invited }
import ./totals

test "a typo doesn't get a second limit, though its total stays apart" with scenarios {
  in_office(office => {
    staples = ask_for(office.bo, 600, "Staples")
    office.buyer.send(approving(staples, total: 600))
    fitting = ask_for(office.ann, 400, "Stapels")
    over = ask_for(office.ann, 400.01, "Stapels")
    _ = ask_for(office.cy, 600, "Stapels")
    for call in [approving(over, total: 400.01), refusing(over, total: 400.01)] {
      expect office.buyer.send(call) fails e and e.kind is :forbidden
    }

    expect turns_for(office.buyer) == [:yours, :directors, :yours]
    expect turns_for(office.director) == [:buyers, :yours, :buyers]

    office.director.send(approving(over, total: 400.01))
    standings = office.buyer.send(Server.totals.overview()).standings
    expect standings
        .filter(it => it.department == "Design")
        .map(it => "{it.supplier} {it.approved}")
      == ["Staples 600.00", "Stapels 400.01"]
    expect turns_for(office.buyer) == [:directors, :yours]

    office.director.send(Server.deciding.cancel(staples, ""))
    expect turns_for(office.buyer) == [:yours, :yours]
    office.buyer.send(approving(fitting, total: 800.01))
  })
}

test "of two lookalikes that two buyers approve at once, one waits for the director" (
  delays: [Delay; 2],
) with scenarios {
  set_time_limit(3m)
  in_office(office => {
    buyers = [office.buyer, invited("ben", :buyer).0]
    ids = ["Staples", "Stapels"].map(name => ask_for(office.ann, 600, name))
    statuses = simulate(only: [], () => tasks.map_index(2, i => {
      hesitate(delays[i])
      buyers[i].post_call(approving(ids[i], total: 600)).status()
    }))

    if statuses[0] == 200 {
      expect statuses[1] == 403 and stages_of(office.ann) == [:waiting, :approved]
    } else {
      expect statuses == [403, 200] and stages_of(office.ann) == [:approved, :waiting]
    }

    expect turns_for(office.director) == [:yours]
  })
}
