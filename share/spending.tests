import ./calendar { date, month }
import ./term { Extensions }

fn contract(yearly_value: Int, ends_on: Str, extensions: Extensions = []) -> Terms {
  Terms { id: "", yearly_value, term: Term { ends_on: date(ends_on), extensions } }
}

const march_1 = Date { year: 2027, month: 3, day: 1 }

test "the best month has the most spending, and not the most contracts" {
  contracts = [
    contract(10, "2027-06-30", [12]),
    contract(10, "2027-06-30"),
    contract(10, "2027-06-30"),
    contract(25, "2027-12-31", [6]),
  ]
  expect joined_at(contracts, month("2027-07"), march_1) == 30
  expect best(contracts, march_1) == Best { start: month("2028-07"), total: 35 }
}

test "a tie goes to the earlier month, in whichever order the contracts come" {
  contracts = [contract(10, "2029-06-30"), contract(10, "2027-06-30")]
  expect best(contracts, march_1)?.start == month("2027-07")
  expect best(contracts.reversed(), march_1)?.start == month("2027-07")
}

test "a contract counts up to its last day, and not after" {
  contracts = [contract(10, "2027-02-28", [12])]
  expect best(contracts, date("2027-02-28"))?.start == month("2027-03")
  expect best(contracts, march_1) is none
}

test "there's no best month if nothing fits any" {
  expect best([], march_1) is none
  expect best([contract(10, "2027-06-14", [12])], march_1) is none
}

test "the search reaches the latest end that can be entered" {
  longest = contract(10, "2099-12-31", List.filled(10, 120))
  expect joined_at([longest], month("2200-01"), march_1) == 10
  expect best([contract(9, "2027-06-30"), longest], march_1)?.start == month("2100-01")
}
