// Works out the shelves and what's on offer from tomorrow on, and checks that one covers the other.
// Plans and redrafts start from the same ledgers, so each step here has a claim of its own.
part of state

type OfferRow = ((Day, Text), Offer)

// Returns the flights that are awaited, and due on `first_due` or later, by id.
fn State.awaited_flights(self, first_due: Day) -> Map<Text, Flight> {
  claim every id, flight in result {
    @flights.row(id) == flight and flight.status is :expected and flight.due >= first_due
  }

  claim every id: Text {
    if @flights.row(id) is some(flight) and flight.status is :expected and flight.due >= first_due {
      result.has(id)
    }
  }

  @flights.all_by(it => it.expected).from(first_due).to_map()
}

spec fn supply_on(flights: Map<Text, Flight>, sku: Str, first: Day, last: Day) -> Int {
  flights.entry_list()
    .sum(entry => cargo_supply(entry.value.cargo, entry.value.due, sku, first, last))
}

// Says that each product in the cargo has a lot to come on each day through `due`.
spec fn waits_for(lots: Map<Text, List<Lot>>, cargo: [CargoLine], due: Day) -> Bool {
  every line in cargo {
    every day: Day {
      day > due or lots_to_come(lots.get(line.sku) else [], day) > 0
    }
  }
}

spec fn waits_as_long(lots: Map<Text, List<Lot>>, other: Map<Text, List<Lot>>) -> Bool {
  every sku: Text, day: Day {
    lots_to_come(lots.get(sku) else [], day) >= lots_to_come(other.get(sku) else [], day)
  }
}

// Returns the lots on those flights, by SKU.
pub fn State.incoming(self, first_due: Day) -> Map<Text, List<Lot>> {
  claim every sku: Text, first: Day, last: Day {
    supply(result.get(sku) else [], first, last)
      == supply_on(@awaited_flights(first_due), sku, first, last)
  }

  // No flight is left out of the wait.
  claim every _, flight in @awaited_flights(first_due) {
    waits_for(result, flight.cargo, flight.due)
  }

  var lots = Map<Text, List<Lot>>()
  flights = @awaited_flights(first_due)
  spec var done = 0
  for _, flight in flights {
    // `done` counts the flights whose cargo has been added.
    invariant 0 <= done <= flights.size and _rest.entry_list() == flights.entry_list()[done..]
    invariant every sku: Text, first: Day, last: Day {
      supply(lots.get(sku) else [], first, last) == flights.entry_list()[..done]
        .sum(entry => cargo_supply(entry.value.cargo, entry.value.due, sku, first, last))
    }

    invariant every entry in flights.entry_list()[..done] {
      waits_for(lots, entry.value.cargo, entry.value.due)
    }

    add_cargo(edit lots, flight)
    spec done += 1
  }

  lots
}

fn add_cargo(edit lots: Map<Text, List<Lot>>, flight: Flight) {
  claim every sku: Text, first: Day, last: Day {
    supply(lots.get(sku) else [], first, last)
      == supply((old lots).get(sku) else [], first, last)
        + cargo_supply(flight.cargo, flight.due, sku, first, last)
  }

  claim waits_for(lots, flight.cargo, flight.due) and waits_as_long(lots, old lots)

  for at, line in flight.cargo {
    invariant waits_for(lots, flight.cargo[..at], flight.due) and waits_as_long(lots, old lots)
    invariant every sku: Text, first: Day, last: Day {
      supply(lots.get(sku) else [], first, last)
        == supply((old lots).get(sku) else [], first, last)
          + cargo_supply(flight.cargo[..at], flight.due, sku, first, last)
    }

    lots.get_or_insert(line.sku, []).push(line.lot(flight.due))
  }
}

// Returns a ledger from tomorrow on with nothing booked, which ignores flights before `first_due`.
pub fn State.empty_ledger(self, skus: [Text], first_due: Day) -> Ledger {
  claim result.first_day == @today + 1 and result.covers_bookings()
  claim every sku: Text { result.booked(sku) == no_offers }
  claim every sku: Text {
    if result.shelf(sku) is some(shelf) {
      @product(sku) is some(product)
        and product.leads_to(shelf, @incoming(first_due).get(sku) else [])
    }
  }

  incoming = @incoming(first_due)
  var shelves = Map<Text, Shelf>()
  for sku in Set.of(skus) {
    invariant every done: Text {
      if shelves.get(done) is some(shelf) {
        @product(done) is some(product) and product.leads_to(shelf, incoming.get(done) else [])
      }
    }

    shelves[sku] = @known_product(sku).shelf_from_tomorrow(incoming.get(sku) else [])
  }

  Ledger(@today + 1, shelves)
}

// Returns the offers in this week's flyer and all later ones.
fn State.listed_offers(self) -> List<OfferRow> {
  claim every (key, offer) in result { @offers.row(key) == offer }
  claim every key: (Day, Text) {
    if @offers.row(key) is not none and key.0 >= @today - days_since_monday(@today) {
      any (listed, _) in result { listed == key }
    }
  }

  @offers.all().from(monday_of(@today)).to_list()
}

// The units of a product that these offers promise for a day.
spec fn promised(offers: [OfferRow], sku: Str, day: Day) -> Int {
  offers.sum(((_, offer)) => offer.terms.promised_on(offer.schedule(), sku, day))
}

// Returns a ledger with every published offer booked, and with shelves for `other_skus` too.
pub fn State.ledger(self, other_skus: [Text]) -> Ledger {
  claim result.first_day == @today + 1
  claim every sku: Text {
    every ahead in 0..horizon {
      result.booked(sku)[ahead] == promised(@listed_offers(), sku, @today + 1 + ahead)
    }
  }

  claim every sku: Text {
    if result.shelf(sku) is some(shelf) {
      @product(sku) is some(product) and product.leads_to(shelf, @incoming(@today).get(sku) else [])
    }
  }

  offers = @listed_offers()
  var skus = offers.flat_map(((_, offer)) => offer.terms.skus())
  skus.extend(other_skus)
  var ledger = @empty_ledger(skus, first_due: @today)
  for at, (_, offer) in offers {
    invariant every sku: Text {
      every ahead in 0..horizon {
        ledger.booked(sku)[ahead] == promised(offers[..at], sku, @today + 1 + ahead)
      }
    }

    ledger.rebook(offer.terms, no_days, offer.schedule())
  }

  ledger
}

fn State.covers_later_days(self) -> Bool {
  // If anything is promised of a product, its own lots and awaited cargo make a shelf that covers
  // it.
  claim if result {
    every sku: Text, offered: Offered {
      if offered != no_offers and every ahead in 0..horizon {
        offered[ahead] == promised(@listed_offers(), sku, @today + 1 + ahead)
      } {
        @product(sku) is some(product) and any shelf: Shelf {
          product.leads_to(shelf, @incoming(@today).get(sku) else []) and shelf.covers(offered)
        }
      }
    }
  }

  // Nothing is promised beyond the projection, or too near its end to see the seven days after.
  claim if result {
    every (_, offer) in @listed_offers() {
      offer.schedule() == no_days or @is_projected(offer.terms.monday)
    }
  }

  last_monday = @today + horizon - shelf.days_watched - 6
  @listed_offers()
      .all(((_, offer)) => offer.schedule() == no_days or offer.terms.monday <= last_monday)
    and @ledger([]).is_covered()
}

fn State.covers_its_offers(self) -> Bool { @covers_today() and @covers_later_days() }

// Returns whether each offer that `before` didn't have leaves usual sales and the reserve all that
// they'd have had without it, until its goods' last flights. They all have to be in the projection.
fn State.new_offers_can_wait(self, before: State) -> Bool {
  var ledger = @ledger([])
  for _, (key, offer) in reverse @listed_offers() {
    if before.offers.has(key) { continue }
    ledger.rebook(offer.terms, offer.schedule(), no_days)
    shortage = ledger.shortage(offer.terms, no_days, offer.schedule(), :to_last_flight)
    if shortage is not none { return false }
  }

  true
}
