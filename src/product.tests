import ./sales { InDeals, Line, Total }

const monday = 4

// Flour sells 2 a day, and an offer has 10 set aside.
fn flour_with(lots: [Lot]) -> Product {
  var flour = Product("Flour", [2; 7], 5, monday)
  flour.put_on_offer(10)
  flour.count(lots, is_after_closing: false)
  flour
}

fn keeps(units: Units, ready: Day = monday) -> Lot { Lot(units, ready, none) }

fn Product.report(edit self, units: Total, deals: Total) {
  in_deals = InDeals { sold: deals, rest: max(10 - deals, 0) }
  @take_report(Reported { own: Line { total: units, is_final: false }, in_deals })
}

fn Product.units(self) -> List<Int> { @stock().map(lot => lot.units) }

test "reported sales come off at once, and the rest at midnight" {
  var flour = flour_with([keeps(120)])
  flour.report(1, 4)
  expect flour.units() == [115] and flour.on(monday + 1).units() == [108]
  flour.report(3, 4)
  expect flour.units() == [113] and flour.on(monday + 2).units() == [105]
}

test "reported sales take the soonest to expire, and then today's cargo" {
  var flour = flour_with([keeps(100), Lot { units: 20, ready: monday, expires: monday }])
  flour.report(25, 0)
  expect flour.units() == [0, 95]
  flour.report(500, 0)
  flour.receive(Lot { units: 450, ready: monday + 1, expires: monday + 3 })
  expect flour.units() == [0, 70, 0]
  flour.report(5, 0)
  expect flour.units() == [15, 450, 100]
}

type Some = Int where 0 <= it <= 60

test "with no count between them, only the last report matters" (
  earlier: List<(Some, Some)>,
  units: Some,
  deals: Some,
) {
  var corrected = flour_with([keeps(40), Lot { units: 20, ready: monday, expires: monday }])
  var right = copy corrected
  for (wrong_units, wrong_deals) in earlier { corrected.report(wrong_units, wrong_deals) }
  corrected.report(units, deals)
  right.report(units, deals)
  expect corrected == right
}

test "a plain count after one at closing lets the totals move the stock again" {
  var flour = flour_with([keeps(120)])
  flour.count([keeps(100)], is_after_closing: true)
  flour.report(1, 4)
  expect flour.units() == [100] and flour.still_to_sell() == 0
  flour.count([keeps(90)], is_after_closing: false)
  flour.report(1, 5)
  expect flour.units() == [89] and flour.still_to_sell() == 6
}
