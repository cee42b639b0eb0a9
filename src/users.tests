// How scenes get their users. Each has the address NAME@example.com, and the same password.
//
// `Server.FILE.NAME(…)` makes the call that the page would. A client's `send` sends it and returns
// the result, or fails as it would on the page. `post_call` returns the whole reply.
import calls { Edit }
import test_tabs { BrowserTab }
import server/scenarios {
  Checkpoint, TestClient, anonymous, as_user, becomes_true, checkpoint, last_as_reply,
}
import ./account
import ./people { Invitation, Person, Position }
import ./reset
import ./roles { Role }

// The settings in `play` add an admin, who is `signed_in("admin")`.
pub fn signed_in(name: Str) -> TestClient {
  signing_in = Server.account.sign_in("{name}@example.com", "a-password")
  as_user(name).with_login(anonymous().post_call(signing_in))
}

pub fn sign_in_by_form(tab: BrowserTab, name: Str, password: Str = "a-password") {
  tab.type("Email", "{name}@example.com")
  tab.type("Password", password)
  tab.click("Sign in")
}

// Returns someone who has accepted the admin's invitation. By default they're a buyer who has no
// department.
pub fn invited(
  name: Str,
  role: Role = :buyer,
  department_id: Text? = none,
  shown_as: Text? = none,
) -> TestClient {
  (admin, since) = (signed_in("admin"), checkpoint())
  admin.send(Server.people.invite(Invitation {
    name: shown_as else name,
    email: "{name}@example.com",
    position: Position { role, department_id },
  }))

  anonymous().send(Server.reset.set_password(mailed_code(name, since), "a-password"))
  signed_in(name)
}

// Returns the code that ends the link in the newest mail to them.
pub fn mailed_code(name: Str, since: Checkpoint) -> Text {
  to_them: Text = "MAIL {name.lower_ascii()}@example.com"
  expect becomes_true(20s, () => not since.outgoing_calls(to_them).is_empty())
  link = copy last_as_reply(since.outgoing_calls(to_them)).body.lines()[0]
  Text(link.cut('#').1 else panic("the link has no code"))
}

// Returns their row on People.
pub fn person_named(admin: TestClient, name: Str) -> Person {
  admin.send(Server.people.list()).first_where(it => it.email == "{name}@example.com")
    else panic("not listed")
}

// Has the admin change someone's role or department.
pub fn reassign(admin: TestClient, name: Str, position: Position) {
  person = person_named(admin, name)
  _ = admin.send(Server.people.set_position(person.id, Edit.of(person.position, position)))
}
