// What the server keeps of a "Mark as extended".
import calls { Edit }
import server/scenarios { TestClient }
import ../share/calendar { date }
import ../share/term { Term }
import ./account { signed_in }
import ./agency { entry_seen, notice_plan }
import ./contracts { Details, Marked }
import ./main { play }
import ./people { invited }

with scenarios

fn marked(person: TestClient, id: Str) -> Marked? { person.send(Server.contracts.one(id)).marked }

test "a contract's latest mark outlasts a restart, and is sent only to its department's buyers" {
  play(() => {
    (agency, ids) = notice_plan()
    _ = invited("cy", department_id: agency.health)
    expect marked(agency.ann, ids.anns) is none
    agency.mark(ids.anns)
    expect marked(agency.ann, ids.anns)?.ended_on == date("2027-06-30")
    agency.mark(ids.anns)

    us = agency.on_day("2027-03-15")
    expect marked(signed_in("cy"), ids.anns)?.ended_on == date("2028-06-30")
    for other in [us.bo, us.pat, us.admin] {
      expect marked(other, ids.anns) is none
      expect other.send(Server.contracts.list()).all(it => it.marked is none)
    }

    us.ann.send(Server.contracts.remove(entry_seen(us.ann, ids.anns)))
  })
}

test "editing the last day or the extensions ends a mark, even if they're edited back" {
  edited = each(
    Term { ends_on: date("2028-07-31"), extensions: [6], notice_days: 90 },
    Term { ends_on: date("2028-06-30"), extensions: [9], notice_days: 90 },
  )
  play(() => {
    (us, ids) = notice_plan()
    us.mark(ids.anns)
    was = us.ann.send(Server.contracts.one(ids.anns)).details
    now = Details { ..was, term: edited }
    for change in [Edit.of(was, now), Edit.of(now, was)] {
      _ = us.ann.send(Server.contracts.update(ids.anns, change))
      expect marked(us.ann, ids.anns) is none
    }
  })
}
