// What a category's contracts come to, whichever plans there are for it.
import time { Date }
import ../../share/spending { Terms }
import ../../src/contracts { Listed }

// The contracts that a new plan in this category could have.
pub fn free_in(listed: [Listed], category_id: Str) -> List<Terms> {
  free = listed.filter(it => it.details.category_id == category_id and it.committed_to is none)
  free.map(it => it.terms)
}

// A category's "Spent a year".
pub fn spent_in(listed: [Listed], category_id: Str, today: Date) -> Int {
  claim result == listed.sum(it => {
    is_spending = it.details.category_id == category_id and today <= it.terms.term.ends_on
    if is_spending { Int(it.terms.yearly_value) } else { 0 }
  })

  filed = listed.filter(it => it.details.category_id == category_id)
  filed.filter(it => today <= it.terms.term.ends_on).sum(it => Int(it.terms.yearly_value))
}
