import test_tabs { css, open_tab }
import server/scenarios { anonymous }
import ./main { play }
import ./users { invited, sign_in_by_form }

test "signing in takes the right password, which its owner can change" with scenarios, test_tabs {
  play(() => {
    (_, tab) = (invited("ann"), open_tab("/"))
    sign_in_by_form(tab, "ann", password: "a-wrong-one")
    expect tab.is_visible("Those details don't match an account.")
    sign_in_by_form(tab, "ann")
    tab.visit("/account")
    tab.type("Current password", "a-password")
    tab.type("New password", "another-password")
    tab.click("Change password")
    expect tab.is_visible("Your password has been changed.")
  })
}

test "nobody joins uninvited, with or without a code" with scenarios {
  play(() => {
    for code in [none, some(""), some("123456")] {
      joining = Server.account.join("bo", "bo@example.com", "a-password", code.map(it => Text(it)))
      expect anonymous().send(joining) fails e
        and e.kind is :forbidden
        and e.message == "You need an invitation to join."
    }

    expect anonymous().send(Server.account.sign_in("bo@example.com", "a-password")) fails _
  })
}

test "a visitor can sign in or ask for a new password, and can't create an account"
    with scenarios, test_tabs {
  play(() => {
    expect open_tab("/").texts(css("a, button")) == ["Coterm", "Sign in", "Forgot your password?"]
  })
}
