fn keeps(units: Units, ready: Day = 0) -> Lot { Lot { units, ready, expires: no_expiry } }

fn on_first_days(units: [Size]) -> Offered {
  var offered: Offered = [0; horizon]
  for at, amount in units { offered[at] = amount }
  offered
}

test "an offer may take everything but the reserve" {
  shelf = Shelf(0, [keeps(30)], [0; 7], reserve: 10)
  expect shelf.first_shortage(on_first_days([10, 10])) is none
  expect shelf.first_shortage(on_first_days([10, 11])) == 1
}

test "an offer leaves enough for seven more days of usual sales" {
  shelf = Shelf(0, [keeps(31)], [2; 7], reserve: 10)
  expect shelf.first_shortage(on_first_days([5])) is none
  expect shelf.first_shortage(on_first_days([6])) == 7
}

test "units count through the day that they expire, and not after" {
  shelf = Shelf(0, [Lot { units: 50, ready: 0, expires: 1 }], [0; 7], reserve: 0)
  expect shelf.first_shortage(on_first_days([1, 49])) is none
  expect shelf.first_shortage(on_first_days([1, 1, 1])) == 2
}

test "cargo doesn't count before it's ready" {
  shelf = Shelf(0, [keeps(50, ready: 2)], [0; 7], reserve: 0)
  expect shelf.first_shortage(on_first_days([0, 1])) == 1
  expect shelf.first_shortage(on_first_days([0, 0, 50])) is none
}

test "shoppers who found a bare shelf buy from the cargo on the day that it lands" {
  shelf = Shelf(0, [keeps(50, ready: 2)], [4; 7], reserve: 0)
  expect shelf.project(on_first_days([]))[2].opening == 46
}

test "what would expire anyway can go on offer, though the shelf is bare afterward" {
  shelf = Shelf(0, [Lot { units: 30, ready: 0, expires: 1 }], [2; 7], reserve: 6)
  expect shelf.first_shortage(on_first_days([10, 10])) is none
  expect shelf.first_shortage(on_first_days([10, 11])) == 1
}

test "the soonest to expire sells first, in whatever order lots were entered" {
  shelf = Shelf(0, [keeps(10), Lot { units: 10, ready: 0, expires: 0 }], [3; 7], reserve: 0)
  projected = shelf.project(on_first_days([4]))
  expect projected[0].left == 13 and projected[0].expiring == 3 and projected[1].opening == 10
}

test "an empty shelf covers no offer, and isn't short without one" {
  shelf = Shelf(0, [], [5; 7], reserve: 5)
  expect shelf.first_shortage(on_first_days([])) is none
  expect shelf.first_shortage(on_first_days([0, 1])) == 1
}

type Few = Int where 0 <= it <= 4
type Many = Int where 0 <= it <= 40
type Soon = Int where 0 <= it <= 12

data SmallLot { units: Many, ready: Soon, life: Soon }

// A plain model, which follows each unit by itself as a pair of its last and first days. It returns
// how many units are fit to sell on each morning.
fn mornings(lots: [SmallLot], usual: Few, offered: Offered) -> List<Int> {
  var units = List<(Int, Int)>(), found = List<Int>()
  for lot in lots { units.grow_by(lot.units, (lot.ready + lot.life, lot.ready)) }
  units.sort_by(unit => unit.0)
  for day in 0..horizon {
    units.retain(unit => unit.0 >= day)
    found.push(units.count(unit => unit.1 <= day))
    for _ in 0..usual + offered[day] {
      on_shelf = units.find_where(unit => unit.1 <= day)
      just_landed = units.find_where(unit => unit.1 == day + 1)
      if (on_shelf else just_landed) is some(at) { _ = units.remove(at) }
    }
  }

  found
}

test "agrees with a model that follows each unit" (
  lots: List<SmallLot>,
  usual: Few,
  reserve: Few,
  offers: [(Soon, Few); 3],
) {
  var offered = on_first_days([])
  for (day, units) in offers { offered[day] += units }
  with_offers = mornings(lots, usual, offered)
  without = mornings(lots, usual, on_first_days([]))

  var first_short: Int? = none
  for day in reverse 0..horizon {
    left = with_offers[day] - usual - offered[day]
    follows_offer = offered[max(day - 7, 0)..day].any(units => units > 0)
    is_harmed = follows_offer and with_offers[day] < without[day]
    if left < reserve and (offered[day] > 0 or is_harmed) { first_short = day }
  }

  real_lots =
    lots.map(lot => Lot { units: lot.units, ready: lot.ready, expires: lot.ready + lot.life })
  shelf = Shelf(0, real_lots, [usual; 7], reserve)
  expect shelf.project(offered).map(day => day.opening) == with_offers
  expect shelf.first_shortage(offered) == first_short
}

test "finds a loss before the last flight just where that model does" (
  lots: [SmallLot; 3],
  last_due: Many,
  usual: Few,
  reserve: Few,
  offers: [(Soon, Few); 4],
) {
  var before = on_first_days([])
  for (day, units) in offers[..2] { before[day] += units }
  var after = copy before
  for (day, units) in offers[2..] { after[day] += units }
  (with_it, without) = (mornings(lots, usual, after), mornings(lots, usual, before))

  // The last flight's lot is empty, so the model needn't have it.
  var real_lots =
    lots.map(lot => Lot { units: lot.units, ready: lot.ready, expires: lot.ready + lot.life })
  real_lots.push(keeps(0, ready: last_due + 1))

  var first_loss: Int? = none
  for day in reverse 0..horizon {
    is_waiting = day <= last_due or lots.any(lot => day < lot.ready)
    is_harmed = with_it[day] < without[day] and with_it[day] - usual < reserve
    if is_waiting and is_harmed { first_loss = day }
  }

  expect Shelf(0, real_lots, [usual; 7], reserve).first_loss(before, after) == first_loss
}
