// earlier_desk/ is a data folder that an earlier release saved in a scene, since the rules now
// refuse some of it. Ann asked for all of these, and Bea approved all but the last.
// - In Satış, $900 with Acme, which has the invoices Fiş-1 and FİŞ-1 for $400 each.
// - In SATIŞ, $900 with Acme.
// - In Design, $600 with each of U+0001, "&", and "&" followed by U+2800, and $20 with U+2800.
// Bo was invited with U+2800 for a name.
import calls { Edit }
import test_tabs { css }
import extra/data_table { Query }
import server/scenarios { TestClient }
import ./departments
import ./helpers {
  approving, ask_for, bill_for, pass_time, person_called, reassign, refusing, signed_in,
}
import ./ledger
import ./main
import ./queue
import ./totals

const earlier_desk = embed "earlier_desk/"

fn on_earlier_desk(scene: fn()) {
  paths = earlier_desk.map(((name, _)) => "data/{name}")
  files = List.filled_by(paths.size, n => (paths[n][..], earlier_desk[n].1))
  scenarios.run(main.main, files: files, () => {
    pass_time(48h)  // until it has forgotten that scene's calls, whose keys this one repeats
    scene()
  })
}

fn standings_for(approver: TestClient) -> List<Text> {
  standings = approver.send(Server.totals.overview()).standings
  standings.map(it => "{it.department} {it.supplier} {it.approved} {it.waiting}").sorted()
}

test "a desk that holds what's now refused opens as it was, and can be worked on"
    with scenarios, test_tabs {
  on_earlier_desk(() => {
    (bea, dee) = (signed_in("bea"), signed_in("admin"))
    expect standings_for(bea) == [
      "Design \u{1} 600.00 0.00",
      "Design & 600.00 0.00",
      "Design &\u{2800} 600.00 0.00",
      "Design \u{2800} 0.00 20.00",
      "SATIŞ Acme 900.00 0.00",
      "Satış Acme 900.00 0.00",
    ]

    bea.send(refusing(bea.send(Server.queue.waiting())[0].case.id, total: 20))
    invoiced = bea.send(Server.ledger.page(Query { search: "Fiş-1" })).rows
    expect invoiced.map(it => it.invoiced else 0) == [800]
    _ = bill_for(bea, invoiced[0].id, "B-2", 50)
    expect bea.open_tab("/requests/{invoiced[0].id}").texts(css(".invoice .row"))
      == ["Fiş-1 Accepted $400.00", "FİŞ-1 Accepted $400.00", "B-2 Accepted $50.00"]

    listed = dee.send(Server.departments.list())
    capitals = listed.first_where(it => it.name == "SATIŞ") else panic("it was saved")
    expect dee.send(Server.departments.rename(capitals.id, Edit.of("SATIŞ", "Export"))) == "Export"
    reassign(dee, "bo", :buyer, capitals.id)
    expect person_called(dee, "bo").department == "Export"
  })
}

test "a name that was saved with a blank counts against the same name without one" with scenarios {
  on_earlier_desk(() => {
    id = ask_for(signed_in("ann"), 1, each("&", "&\u{2800}"))
    expect signed_in("bea").send(approving(id, total: 601)) fails e and e.kind is :forbidden
  })
}
