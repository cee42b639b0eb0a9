// The page. Each screen is a view with an address, in one of the files that's imported here.
import calls { CallError }
import site
import ./account_screen
import ./categories_screen
import ./contract_screen
import ./contracts_screen
import ./departments_screen
import ./due_screen
import ./edit_contract_screen
import ./home_screen
import ./layout { Doorway, Layout }
import ./new_contract_screen
import ./new_plan_screen
import ./people_screen
import ./plan_screen
import ./reset_screens
import ./sign_in { SignInForm }

// A new contract's draft has its private note, which mustn't stay on a shared computer.
const config = site.Config { erase_unsent_at_sign_out: true }

// This takes a screen's place if there's no such address, or if a query that the screen awaits is
// refused.
view ErrorPage(error: CallError) at else in Layout {
  <Doorway>
    // If a session has just ended, the layout is already offering a sign-in.
    if error.kind is :signed_out and not Server.session_ended {
      <p class="muted">
        "Line up departments' contracts so that they end together, and replace them with one."
      </p>
      <SignInForm/>
    } else {
      <h1>{error.message}</h1>
      <div class="row">
        <a class="button primary" href="/">"Go to the plans"</a>
        <button on.click={Server.sign_out("/")}>"Sign out"</button>
      </div>
    }
  </Doorway>
}
