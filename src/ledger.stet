// Keeps count of what offers have taken from each shelf, so that offers which share a product are
// judged together.
import ./days { Day }
import ./offer { Schedule, Terms }
import ./shelf { Offered, Shelf, ShelfDay, horizon, no_offers }

data Account { shelf: Shelf, offered: Offered = no_offers }

// Days before `first_day` are settled, so the ledger ignores those parts of a schedule.
pub type Ledger { pub readonly first_day: Day, accounts: Map<Text, Account> }

pub data Shortage { sku: Text, day: Day }

// How far an offer's effect on the shelves is followed. The second is on top of the first, and is
// only for new offers, so that canceling a flight never makes a published one bigger.
pub type Watch = seven_days | to_last_flight

pub spec fn Ledger.shelf(self, sku: Str) -> Shelf? { @accounts.get(sku)?.shelf }

// The units of a product that are booked on each day.
pub spec fn Ledger.booked(self, sku: Str) -> Offered { @accounts.get(sku)?.offered else no_offers }

// Says that each product's shelf covers what's booked of it.
pub spec fn Ledger.covers_bookings(self) -> Bool {
  every sku: Text {
    if @shelf(sku) is some(shelf) { shelf.covers(@booked(sku)) } else { @booked(sku) == no_offers }
  }
}

pub spec fn Ledger.has_shelves_of(self, other: Ledger) -> Bool {
  @first_day == other.first_day and every sku: Text { @shelf(sku) == other.shelf(sku) }
}

// Says that `after` is what's booked of a product, once an offer has gone from `booked` to
// `wanted`.
pub spec fn Ledger.would_book(
  self,
  after: Offered,
  sku: Str,
  terms: Terms,
  booked: Schedule,
  wanted: Schedule,
) -> Bool {
  every ahead in 0..horizon {
    after[ahead]
      == @booked(sku)[ahead]
        + terms.promised_on(wanted, sku, @first_day + ahead)
        - terms.promised_on(booked, sku, @first_day + ahead)
  }
}

// Says that every shelf whose bookings that would change covers them.
pub spec fn Ledger.has_room(self, terms: Terms, booked: Schedule, wanted: Schedule) -> Bool {
  opaque
  every sku: Text, after: Offered {
    if @would_book(after, sku, terms, booked, wanted) and after != @booked(sku) {
      @shelf(sku) is some(shelf) and shelf.covers(after)
    }
  }
}

// Says that this would take nothing from usual sales or the reserve while cargo is awaited.
pub spec fn Ledger.can_wait(self, terms: Terms, booked: Schedule, wanted: Schedule) -> Bool {
  opaque
  every sku: Text, after: Offered {
    if @would_book(after, sku, terms, booked, wanted) and after != @booked(sku) {
      @shelf(sku) is some(shelf) and shelf.lasts(@booked(sku), after)
    }
  }
}

pub spec fn Ledger.allows(
  self,
  terms: Terms,
  booked: Schedule,
  wanted: Schedule,
  watch: Watch,
) -> Bool {
  @has_room(terms, booked, wanted) and (watch is :seven_days or @can_wait(terms, booked, wanted))
}

// Says that one offer has gone from `booked` to `wanted`, and that this has left no shelf short.
pub spec fn is_rebooked(
  before: Ledger,
  after: Ledger,
  terms: Terms,
  booked: Schedule,
  wanted: Schedule,
) -> Bool {
  after.has_shelves_of(before)
    and (not before.covers_bookings() or after.covers_bookings())
    and every sku: Text {
      before.would_book(after.booked(sku), sku, terms, booked, wanted)
    }
}

// `shelves` needs every product of the offers that will be booked.
pub fn Ledger.new(first_day: Day, take shelves: Map<Text, Shelf>) -> Ledger {
  claim result.first_day == first_day
  claim every sku: Text {
    result.shelf(sku) == (old shelves).get(sku) and result.booked(sku) == no_offers
  }

  var accounts = Map<Text, Account>()
  for sku, shelf in shelves { accounts[sku] = Account { shelf } }
  Ledger { first_day, accounts }
}

fn Ledger.account(self, sku: Str) -> edit Account {
  @accounts.get(sku) else panic("a ledger has a shelf for each product that's on offer")
}

// The weekdays of an offer that can still be changed.
pub fn Ledger.open_days(self, terms: Terms) -> List<Int> {
  claim every weekday: Int {
    result.has(weekday) == (0 <= weekday < 7 and terms.monday + weekday >= @first_day)
  }

  List.filled_by(7, weekday => weekday).filter(weekday => terms.monday + weekday >= @first_day)
}

// What would be on offer of one product, if an offer went from `booked` to `wanted`.
fn Ledger.offered_after(
  self,
  sku: Str,
  terms: Terms,
  booked: Schedule,
  wanted: Schedule,
) -> Offered {
  claim @shelf(sku) is not none and @would_book(result, sku, terms, booked, wanted)

  var offered = @account(sku).offered
  for weekday in 0..7 {
    ahead = terms.monday + weekday - @first_day
    if ahead >= 0 and booked[weekday] != wanted[weekday] {
      offered[ahead] += terms.units(wanted[weekday], sku) - terms.units(booked[weekday], sku)
    }
  }

  offered
}

// Returns the first day on which the product would run short, if `offered` were booked instead.
fn Account.first_shortage(self, offered: Offered, watch: Watch) -> Day? {
  claim (result is none)
    == (@shelf.covers(offered) and (watch is :seven_days or @shelf.lasts(@offered, offered)))

  uncovered = @shelf.first_shortage(offered)
  if watch is :seven_days { return uncovered }
  loss = @shelf.first_loss(@offered, offered) else return uncovered
  min(loss, uncovered else loss)
}

// Returns a product that would run short, if an offer went from `booked` to `wanted`.
pub fn Ledger.shortage(
  self,
  terms: Terms,
  booked: Schedule,
  wanted: Schedule,
  watch: Watch,
) -> Shortage? {
  claim (result is none) == @allows(terms, booked, wanted, watch)

  for sku in terms.skus() {
    offered = @offered_after(sku, terms, booked, wanted)
    if offered == @account(sku).offered { continue }
    if @account(sku).first_shortage(offered, watch) is some(day) { return Shortage { sku, day } }
  }

  none
}

pub fn Ledger.rebook(edit self, terms: Terms, booked: Schedule, wanted: Schedule) {
  claim @has_shelves_of(old self)
  claim every sku: Text {
    (old self).would_book(@booked(sku), sku, terms, booked, wanted)
  }

  claim every sku: Text {
    if terms.uses(sku) { @shelf(sku) is not none }
  }

  claim if (old self).covers_bookings() and (old self).has_room(terms, booked, wanted) {
    @covers_bookings()
  }

  skus = terms.skus()
  for at, sku in skus {
    invariant @has_shelves_of(old self)
    invariant every other: Text {
      if skus[..at].has(other) {
        @shelf(other) is not none
          and (old self).would_book(@booked(other), other, terms, booked, wanted)
      } else {
        @booked(other) == (old self).booked(other)
      }
    }

    offered = @offered_after(sku, terms, booked, wanted)
    @account(sku).offered = offered
  }
}

// Does the same if that's covered, and returns whether it was.
pub fn Ledger.try_rebook(edit self, terms: Terms, booked: Schedule, wanted: Schedule) -> Bool {
  claim result == (old self).has_room(terms, booked, wanted)
  claim @has_shelves_of(old self) and (not (old self).covers_bookings() or @covers_bookings())
  claim every sku: Text {
    (old self).would_book(@booked(sku), sku, terms, booked, if result { wanted } else { booked })
  }

  if @shortage(terms, booked, wanted, :seven_days) is not none { return false }
  @rebook(terms, booked, wanted)
  true
}

pub fn Ledger.project(self, sku: Str) -> List<ShelfDay> {
  account = @account(sku)
  account.shelf.project(account.offered)
}

pub fn Ledger.is_covered(self) -> Bool {
  claim result == @covers_bookings()

  @accounts.all((_, account) => account.shelf.first_shortage(account.offered) is none)
}
