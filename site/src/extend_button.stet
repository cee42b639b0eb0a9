// "Mark as extended", which a contract's screen and Due both offer.
import calls
import locale
import time { Date }
import widgets/dialog
import ../../share/spending { Terms }
import ../../src/contracts
import ./words

pub view ExtendButton(terms: Terms, title: Text, today: Date, is_primary: Bool = false) {
  live decision = calls.deciding_on(terms)

  fn extend() {
    question = "Has {title} been extended to {locale.date(terms.term.end_after(1))}?"
    detail: Text = if terms.term.has_lapsed(today) {
      "{words.notice_was_due(terms.term.deadline(0))}. Mark this only if the supplier has agreed to it."
    } else {
      "Mark this once it's agreed with the supplier."
    }

    if await dialog.confirm(question, detail: detail, accept: "Yes, it's extended") {
      await Server.contracts.extend(@decision.seen)
    }
  }

  <button
    class="small"
    class.primary={is_primary}
    aria-label="Mark as extended: {title}"
    on.click={await extend()}
  >
    "Mark as extended"
  </button>
}
