// The Due screen, and its count in the menu.
import test_tabs { BrowserTab, css }
import server/scenarios { anonymous, wait }
import ../share/calendar { date }
import ./agency { committing, notice_plan }
import ./main { play }
import ./screens { copier_row, due_count, mark_button, press_mark, stats }
import ./users { invited, signed_in }

with scenarios, test_tabs

// Returns each piece of text in the table, with a bar between them.
fn shown(tab: BrowserTab) -> Text {
  tab.texts(css("tbody :is(a, small, .day, .length)")).join(" | ")
}

const copier = "Copier paper | Health · $400,000 a year"

test "a buyer has their own rows, and planners and admins have everyone's but can mark none" {
  play(() => {
    (us, ids) = notice_plan()
    us.commit_anns(ids)
    anns = "{copier} | Apr 1, 2027 | 31 days left | 12 months | Joint paper | Committed"
    bos = "Court forms | Justice · $90,000 a year | Dec 31, 2027 | 305 days left | 6 months | Joint paper | Not committed"
    ann = us.ann.open_tab("/")
    ann.click("Due")
    expect shown(ann) == anns and ann.is_visible(mark_button) and due_count(ann).is_empty()
    for person in [us.pat, us.admin] {
      tab = person.open_tab("/due")
      expect shown(tab) == "{anns} | {bos}" and tab.count(css("tbody button")) == 0
    }

    expect signed_in("eve").open_tab("/due").is_visible("Nothing is due.")
    ann.click("Copier paper")
    expect ann.address() == "/contracts/{ids.anns}"
  })
}

test "the menu counts a row that's late, or has at most 30 days left" {
  (day, left) =
    each(("2027-03-02", "30 days left"), ("2027-04-01", "Due today"), ("2027-04-02", "1 day late"))
  play(() => {
    (agency, ids) = notice_plan()
    agency.commit_anns(ids)
    us = agency.on_day(day)
    ann = us.ann.open_tab("/due")
    expect ann.is_visible(left) and due_count(ann) == ["1"]
    expect due_count(us.pat.open_tab("/")) == ["1"] and due_count(us.bo.open_tab("/")).is_empty()
  })
}

test "in a tab that was open overnight, the count catches up by itself, and agrees with Due" {
  play(() => {
    (us, _) = notice_plan()
    tab = us.on_last_night("2027-03-01").ann.open_tab("/")
    expect due_count(tab).is_empty()
    wait(2m)
    expect due_count(tab) == ["1"]
    tab.click(css("nav a[href='/due']"))
    expect tab.is_visible("30 days left") and due_count(tab) == ["1"]
  })
}

test "a row whose deadline passes while Due is open goes by itself, and so does the count" {
  play(() => {
    (us, _) = notice_plan()
    tab = us.on_last_night("2027-04-01").ann.open_tab("/due")
    expect shown(tab).starts_with("{copier} | Apr 1, 2027 | Due today") and due_count(tab) == ["1"]
    wait(2m)
    expect tab.is_visible("Nothing is due.") and due_count(tab).is_empty()
  })
}

test "an overdue contract that's withdrawn leaves the list, and has to be marked to come back" {
  play(() => {
    (agency, ids) = notice_plan()
    agency.commit_anns(ids)
    us = agency.on_day("2027-04-02")
    tab = us.ann.open_tab("/due")
    tab.click("Joint paper")
    tab.click("Withdraw Copier paper")
    expect due_count(tab).is_empty() and not tab.is_visible("Commit Copier paper")
    expect us.ann.post_call(committing(us.ann, ids.plan, ids.anns)).status() == 400
    tab.click("Due")
    expect tab.is_visible("Nothing is due.")

    tab.visit("/contracts/{ids.anns}")
    press_mark(tab)
    tab.visit("/plans/{ids.plan}")
    tab.click("Commit Copier paper")
    expect stats(tab)[2] == "$400,000" and due_count(tab).is_empty()
  })
}

test "a contract that's late with two extensions is marked twice from the list" {
  play(() => {
    (agency, ids) = notice_plan(anns_extensions: [1, 1])
    agency.move(ids.plan, "2027-09")
    agency.commit_anns(ids)
    us = agency.on_day("2027-05-03")
    (ann, pat) = (us.ann.open_tab("/due"), us.pat.open_tab("/plans/{ids.plan}"))
    for (deadline, late) in [("Apr 1, 2027", "32 days late"), ("May 2, 2027", "1 day late")] {
      expect shown(ann) == "{copier} | {deadline} | {late} | 1 month | Joint paper | Committed"
      expect copier_row(pat) == ["Extension overdue", "Notice was due {deadline}"]
      ann.click(mark_button)
      expect ann.has_text(css("dialog[open]"), "Notice was due {deadline}.")
      ann.click("Yes, it's extended")
      pat.reload()
    }

    expect ann.is_visible("Nothing is due.") and due_count(ann).is_empty()
    expect copier_row(pat)[0] == "Committed" and stats(pat)[2] == "$400,000"
  })
}

test "a row follows a corrected notice" {
  (notice_days, deadline) = each(
    (121, "Mar 1, 2027 | Due today"),
    (122, "Feb 28, 2027 | 1 day late"),
    (0, "Jun 30, 2027 | 121 days left"),
  )
  play(() => {
    (us, ids) = notice_plan()
    us.commit_anns(ids)
    us.set_notice(ids.anns, notice_days)
    expect shown(us.ann.open_tab("/due"))
      == "{copier} | {deadline} | 12 months | Joint paper | Committed"
  })
}

test "an uncommitted contract links to each plan that it can join by extending" {
  play(() => {
    (us, ids) = notice_plan(bos_notice: 274)
    second = us.add_plan("Second lot", "2029-01")
    tab = us.pat.open_tab("/due")
    expect tab.texts(css("tbody a"))
      == ["Copier paper", "Joint paper", "Second lot", "Court forms", "Joint paper"]
    tab.click("Second lot")
    expect tab.address() == "/plans/{second}"

    us.delete_plan(second)
    us.move(ids.plan, "2027-07")
    tab.visit("/due")
    expect tab.is_visible("Nothing is due.")
  })
}

test "a visitor and a buyer who has no department get no list, but the buyer still has their account" {
  play(() => {
    _ = notice_plan(bos_notice: 280)
    expect anonymous().open_tab("/due").is_visible("Sign in")
    tab = invited("cy").open_tab("/due")
    expect tab.texts(css("h1")) == ["Ask an admin to say which department you buy for."]
    tab.visit("/account")
    expect tab.is_visible("Due") and not tab.has_text(css("body"), "Ask an admin")
  })
}

test "a question marks its own contract, once, whatever a colleague does while it's open" {
  has_colleague_marked = each(true, false)
  play(() => {
    (us, ids) = notice_plan()
    us.move(ids.plan, "2029-01")
    tab = us.ann.open_tab("/due")
    tab.click(mark_button)
    pads = us.add_anns(us.paper_contract("Pads", 1, "2027-03-31", [21]))
    if has_colleague_marked { us.mark(ids.anns) }

    wait(20s)
    tab.click("Yes, it's extended")
    expect [ids.anns, pads].map(id => us.term_of(id).ends_on)
      == [date("2028-06-30"), date("2027-03-31")]
  })
}
