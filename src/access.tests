import calls { Seen }
import server/access_test { Customer }
import server/scenarios { TestClient, anonymous }
import server/two_worlds
import ../share/calendar { month }
import ./agency {
  Agency, adding, committing, details_seen, ending, marking, open_agency, paper_plan, removing,
  status_seen, undoing, withdrawing,
}
import ./categories
import ./contracts { Details }
import ./departments
import ./main { play }
import ./people { Invitation, Position }
import ./plans { Status }
import ./users { invited, person_named, reassign, signed_in }

// This fails if a user can see or change what's another's, or use what's only for the agency. It
// finds each export by itself. What the app is meant to share is listed here.
test "each route keeps users apart" with scenarios {
  set_time_limit(5m)
  access_test.run(play, set_up_users, [
    :shared("/_calls/account/join"),
    :shared("/_calls/reset/*"),
    :shared("/_calls/departments/list"),
    :shared("/_calls/categories/list"),
    :shared("/_calls/contracts/list /_calls/contracts/one"),
    :shared("/_calls/plans/list /_calls/plans/one"),
    :shared_input("/_calls/contracts/*", "category_id"),
    :shared_input("/_calls/commitments/*", "plan_id"),
  ])
}

// The test above lets a `:shared` route send anything. This one plays a scene twice, changing only
// a secret, and fails if any route then sends an outsider something different.
test "only an admin can tell what a member's email address is" with scenarios {
  set_time_limit(5m)
  two_worlds.run(play, worlds => {
    ((us, ids), newcomer) = (paper_plan(), invited("dee"))
    outsiders = [us.ann, us.pat, newcomer, anonymous()]
    invitation = Invitation { name: "Cy", email: "cy@example.com" }
    _ = worlds.secretly_either(
      owner: us.admin,
      outsiders: outsiders,
      () => us.admin.post_call(Server.people.invite(invitation)),
      () => us.admin.post_call(Server.people.invite(Invitation {
        ..invitation,
        email: "sy@example.com",
      })),
    )
    try_planning(us, ids.plan, outsiders, guess: "cy@example.com")
  })
}

test "nobody outside a department can tell what its note says" with scenarios {
  set_time_limit(5m)
  two_worlds.run(play, worlds => {
    (us, ids) = paper_plan()
    outsiders = [us.bo, us.pat, us.admin, anonymous()]
    details = us.paper_contract("Copier paper", 400_000, "2027-06-30", [12])
    added = worlds.secretly_either(
      owner: us.ann,
      outsiders: outsiders,
      () => us.ann.post_call(adding(us.health, Details { ..details, note: "Often late" })),
      () => us.ann.post_call(adding(us.health, Details { ..details, note: "" })),
    )

    // A planner's move then has to deal with the contract that has the note.
    us.commit(ids.plan, added.text_at(""))
    try_planning(us, ids.plan, outsiders, guess: "Often late")
  })
}

test "a note stays with its department when a buyer joins it or leaves it" with scenarios {
  play(() => {
    us = open_agency()
    details = Details {
      ..us.paper_contract("Copier paper", 1, "2027-06-30", []),
      note: "Often late",
    }

    id = us.add_anns(details)
    cy = invited("cy", department_id: us.health)
    expect details_seen(cy, id) == details

    elsewhere = each(
      Position { department_id: us.justice },
      Position { role: :planner, department_id: us.health },
      Position { role: :admin, department_id: us.health },
    )
    reassign(us.admin, "cy", elsewhere)
    expect details_seen(cy, id) == Details { ..details, note: "" }
    expect details_seen(us.ann, id) == details
  })
}

// two_worlds can't make up a StartMonth, so this makes the two calls that take one. A planner has
// each of them refused for every reason that there is, and then accepted.
fn try_planning(us: Agency, plan_id: Str, outsiders: [TestClient], guess: Str) {
  (begun, ahead) = (month("2027-03"), month("2029-01"))
  seen = status_seen(us.pat, plan_id)
  behind = Seen.of(Status { ..seen.value, start: ahead })
  gone = Seen.of(Status { ..seen.value, id: guess })
  for outsider in outsiders {
    for (category_id, start) in [(guess, ahead), (us.paper[..], begun), (us.paper[..], ahead)] {
      _ = outsider.post_call(Server.plans.add(guess, category_id, start))
    }

    for (status, start) in [(gone, ahead), (behind, ahead), (seen, begun), (seen, ahead)] {
      for amount in [1, 400_000] {
        _ = outsider.post_call(Server.plans.move_start(status, start, amount))
      }
    }
  }

  expect status_seen(us.pat, plan_id).value.start == ahead
  expect us.pat.send(Server.plans.list()).any(plan => plan.title == guess)
}

const only_for_admins = "/_calls/people/* /_calls/departments/* except /_calls/departments/list"

const only_for_planners = """
  /_calls/categories/* /_calls/plans/*
  except /_calls/categories/list /_calls/plans/list /_calls/plans/one
  """

// A buyer who has no department has only their own account, whatever exports are added later.
const not_for_newcomers = """
  /_calls/*
  except /_calls/account/* /_calls/reset/* /_calls/session /_calls/sign_out /_calls/live
  """

// This is called for each of two users, on one server. If the test can't make an export work, it
// prints a line to add here, and a release waits for that.
fn set_up_users(name: Str) -> Customer {
  (signed_out, admin) = (invited("old-{name}"), signed_in("admin"))
  department_id = admin.send(Server.departments.add("Department of {name}"))
  buyer = invited(name, department_id: department_id)
  expect signed_out.post("/_calls/sign_out", "").status() == 204
  planner = invited("planner-{name}", :planner)
  leaver = invited("left-{name}", department_id: department_id)
  leaver_id = person_named(admin, "left-{name}").id
  newcomer = invited("new-{name}")
  add_records(name, department_id, planner, buyer)
  Customer {
    people: [buyer],
    staff: [copy admin, copy planner],
    staff_only: [only_for_admins, only_for_planners],
    refused: [
      (signed_out, "/_calls/account/me"),
      (planner, only_for_admins),
      (newcomer, not_for_newcomers),
    ],
    leavers: [(leaver, admin.new_call(Server.people.set_disabled(leaver_id, true)))],
  }
}

fn add_records(name: Str, department_id: Str, planner: TestClient, buyer: TestClient) {
  category_id = planner.send(Server.categories.add("Feed for {name}"))
  plan_id = planner.send(Server.plans.add("Plan for {name}", category_id, month("2028-07")))
  details = Details {
    title: "Seed for {name}",
    supplier: "Supplier to {name}",
    category_id,
    yearly_value: 5_000,

    // The deadline is close enough to be in the menu's count.
    term: ending("2027-06-30", [12, 6], notice_days: 100),
  }

  ids = List.filled_by(4, _ => buyer.send(adding(department_id, details)))
  buyer.send(removing(buyer, ids[0]))
  buyer.send(withdrawing(buyer, plan_id, ids[1]))
  buyer.send(committing(buyer, plan_id, ids[1]))
  buyer.send(marking(buyer, ids[3]))
  buyer.send(undoing(buyer, ids[3]))
  buyer.send(marking(buyer, ids[3]))
}
