// Lemmas for `covered_offers_have_separate_units`.
part of shelf

proof fn sold_units_are_gone(shelf: Shelf, offered: Offered, first: Int, last: Int, at: Int) {
  require shelf.covers(offered), 0 <= first <= last < horizon, 0 <= at <= last
  claim supply(
    lots_at(shelf.lots, shelf.first_day, shelf.usual, offered, at),
    shelf.first_day + first,
    shelf.first_day + last,
  ) + shelf.spoken_for(offered, first, at)
    <= supply(shelf.lots, shelf.first_day + first, shelf.first_day + last)

  if at > 0 {
    sold_units_are_gone(shelf, offered, first, last, at - 1)
    sales_use_supply(
      lots_at(shelf.lots, shelf.first_day, shelf.usual, offered, at - 1),
      shelf.first_day + at - 1,
      shelf.usual[at - 1] + offered[at - 1],
      shelf.first_day + first,
      shelf.first_day + last,
    )
  }
}

proof fn taking_uses_supply(lots: [Lot], day: Day, wanted: Int, first: Day, last: Day) {
  require wanted >= 0
  claim supply(lots, first, last) - supply(after_taking(lots, day, wanted), first, last)
    >= if first <= day <= last { min(wanted, supply(lots, day, day)) } else { 0 }

  if lots.size > 0 {
    taking_uses_supply(lots[..lots.size - 1], day, wanted, first, last)
  }
}

proof fn sales_use_supply(lots: [Lot], day: Day, wanted: Int, first: Day, last: Day) {
  require wanted >= 0
  claim supply(lots, first, last) - supply(after_sales(lots, day, wanted), first, last)
    >= if first <= day <= last { min(wanted, supply(lots, day, day)) } else { 0 }

  taking_uses_supply(lots, day, wanted, first, last)
  missing = wanted - supply(lots, day, day)
  if missing > 0 {
    taking_uses_supply(after_taking(lots, day, wanted), day + 1, missing, first, last)
  }
}
