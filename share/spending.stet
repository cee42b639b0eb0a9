// How much yearly spending a joint contract would bring together, and the month that brings the
// most.
import time { Date }
import ./calendar { Month, is_eve_of, month_of }
import ./term { Term }

// In whole dollars.
pub type YearlyValue = Int
  where 1 <= it <= 100_000_000_000, "Enter a whole amount from 1 to 100 billion."

// All that planning needs to know of a contract, and all that a decision about one rests on.
pub data Terms { key id: Text, yearly_value: YearlyValue, term: Term }

// A contract can't join once it has ended, or by an extension that has lapsed.
pub fn Terms.can_join(self, start: Month, today: Date) -> Bool {
  // The claims about totals all call this, so only these would notice a mistake in it.
  claim result
    == (today <= @term.ends_on and any count in 0..=@term.extensions.size {
      is_eve_of(@term.end_after(count), start)
        and (count == 0 or time.days_between(today, @term.ends_on) >= @term.notice_days)
    })

  claim if result { month_of(today) < start }

  today <= @term.ends_on
    and @term.extensions_needed(start) is some(count)
    and (count == 0 or not @term.has_lapsed(today))
}

// Claims use this sum, which can't overflow, so that they hold for months that nobody adds up.
pub spec fn joinable(contracts: [Terms], start: Month, today: Date) -> Int {
  contracts.sum(it => if it.can_join(start, today) { Int(it.yearly_value) } else { 0 })
}

pub fn joined_at(contracts: [Terms], start: Month, today: Date) -> Int {
  claim result == joinable(contracts, start, today)
  claim result >= 0
  claim (result > 0) == any contract in contracts { contract.can_join(start, today) }

  var total = 0
  for contract in contracts {
    if contract.can_join(start, today) { total += contract.yearly_value }
  }

  total
}

pub data Best { start: Month, total: Int }

// A tie goes to the earlier month, and one that brings nothing never leads.
pub fn Best.beats(self, leader: Best?) -> Bool {
  so_far = leader else return @total > 0
  @total > so_far.total or (@total == so_far.total and @start < so_far.start)
}

// Returns the month that brings together the most, or none if nothing can join in any month. A tie
// goes to the earlier month.
pub fn best(contracts: [Terms], today: Date) -> Best? {
  claim every start: Month { joinable(contracts, start, today) <= (result?.total else 0) }
  claim if result is some(found) {
    found.total == joinable(contracts, found.start, today)
      and found.total > 0
      and found.start > month_of(today)
  }

  claim if result is some(found) {
    every earlier: Month {
      if earlier < found.start { joinable(contracts, earlier, today) < found.total }
    }
  }

  var leader: Best? = none
  starts = possible_starts(contracts)
  for done, start in starts {
    invariant if leader is some(found) {
      found.total == joinable(contracts, found.start, today)
        and found.total > 0
        and found.start > month_of(today)
    }

    invariant every seen in starts[..done] {
      joinable(contracts, seen, today) <= (leader?.total else 0)
    }

    invariant if leader is some(found) {
      every seen in starts[..done] {
        if seen < found.start { joinable(contracts, seen, today) < found.total }
      }
    }

    rival = Best { start, total: joined_at(contracts, start, today) }
    if rival.beats(leader) { leader = rival }
  }

  prove every start: Month { starts.has(start) or joinable(contracts, start, today) == 0 }
  leader
}

// Returns each month that one of the contracts fits, once.
fn possible_starts(contracts: [Terms]) -> List<Month> {
  claim every contract in contracts {
    every start: Month {
      if contract.term.fits(start) { result.has(start) }
    }
  }

  var starts = List<Month>()
  for done, contract in contracts {
    invariant every i in 0..done {
      every start: Month {
        if contracts[i].term.fits(start) { starts.has(start) }
      }
    }

    starts.append(contract.term.starts().filter(start => not starts.has(start)))
  }

  starts
}
