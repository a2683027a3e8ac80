// rationing.tests shares the `pub` helpers.
import ./offer { Deal, Good }
import ./shelf { Lot, Shelf }

pub fn keeps(units: Int, ready: Int = 0) -> Lot { Lot(units, ready, none) }

// A SKU, and its lots.
pub type Stocked = (Text, List<Lot>)

// The flyer's week is days 0 to 6. Nothing has usual sales or a reserve.
pub fn ledger_of(stock: [Stocked], first_day: Int = 0) -> Ledger {
  Ledger(first_day, Map.of(stock, ((sku, lots)) => (sku, Shelf(first_day, lots, [0; 7], 0))))
}

pub fn deal_of(goods: [(Str, Int)]) -> Deal {
  Deal {
    title: "Deal",
    price: 5,
    goods: goods.map(((sku, units)) => Good { sku, units }),
    extra_demand: 10,
  }
}

pub fn terms_of(goods: [(Str, Int)]) -> Terms {
  Terms { monday: 0, deal: deal_of(goods), substitute: none }
}

pub const all_week: Schedule = [:deal(10); 7]

pub fn deals(schedule: Schedule) -> List<Int> { schedule.map(slot => Int(slot.deals())) }

fn proposed_for(lots: [Lot]) -> Proposal {
  var ledger = ledger_of([("flour", lots)])
  propose(edit ledger, terms_of([("flour", 1)]), all_week)
}

test "a draft that's covered is proposed as it is" {
  expect proposed_for([keeps(70)]) == Proposal { schedule: all_week, advice: none }
}

test "a small shortfall gets a limit" {
  proposal = proposed_for([keeps(69)])
  expect deals(proposal.schedule) == [9, 9, 9, 9, 9, 9, 9]
  expect proposal.advice
    == Advice { shortage: Shortage { sku: "flour", day: 6 }, daily_limit: 9, later_start: 1 }
}

test "an offer waits for its cargo, if a limit would turn most shoppers away" {
  proposal = proposed_for([keeps(4), keeps(100, ready: 3)])
  expect deals(proposal.schedule) == [0, 0, 0, 10, 10, 10, 10]
  expect proposal.advice?.daily_limit == 1 and proposal.advice?.later_start == 3
}

test "an offer ends when its goods expire" {
  proposal = proposed_for([Lot { units: 99, ready: 0, expires: 2 }])
  expect deals(proposal.schedule) == [10, 10, 10, 0, 0, 0, 0]
  expect proposal.advice is some(Advice { daily_limit: none, later_start: none, .. })
}

test "the last few units go at a low limit, and none at all means no offer" {
  expect deals(proposed_for([keeps(3)]).schedule) == [1, 1, 1, 0, 0, 0, 0]
  expect proposed_for([]).schedule == no_days
}

test "meal deals that share a product divide it, first come first served" {
  var ledger = ledger_of([("rice", [keeps(182)]), ("fish", [keeps(70)]), ("beans", [keeps(70)])])
  fish = propose(edit ledger, terms_of([("fish", 1), ("rice", 2)]), all_week)
  beans = propose(edit ledger, terms_of([("beans", 1), ("rice", 1)]), all_week)
  expect fish.schedule == all_week and deals(beans.schedule) == [6, 6, 6, 6, 6, 6, 6]
  expect propose(edit ledger, terms_of([("rice", 1)]), all_week).schedule == no_days
}

test "a product that's listed twice in a deal is counted twice" {
  var ledger = ledger_of([("rice", [keeps(70)])])
  expect propose(edit ledger, terms_of([("rice", 1), ("rice", 1)]), all_week).schedule[0]
    == :deal(5)
}

test "days that have begun aren't proposed" {
  var ledger = ledger_of([("rice", [keeps(99)])], first_day: 5)
  expect deals(propose(edit ledger, terms_of([("rice", 1)]), all_week).schedule)
    == [0, 0, 0, 0, 0, 10, 10]
}
