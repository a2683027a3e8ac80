// Keeps count of what offers have taken from each shelf, so that offers which share a product are
// judged together.
import ./days { Day }
import ./offer { Schedule, Terms }
import ./shelf { Offered, Shelf, ShelfDay, horizon }

data Account { shelf: Shelf, offered: Offered = [0; horizon] }

// Days before `first_day` are settled, so the ledger ignores those parts of a schedule.
pub type Ledger { pub readonly first_day: Day, accounts: Map<Text, Account> }

pub data Shortage { sku: Text, day: Day }

// `shelves` needs every product of the offers that will be booked.
pub fn Ledger.new(first_day: Day, take shelves: Map<Text, Shelf>) -> Ledger {
  var accounts = Map<Text, Account>()
  for sku, shelf in shelves { accounts[sku] = Account { shelf } }
  Ledger { first_day, accounts }
}

fn Ledger.account(self, sku: Str) -> edit Account {
  @accounts.get(sku) else panic("a ledger has a shelf for each product that's on offer")
}

// The weekdays of an offer that can still be changed.
pub fn Ledger.open_days(self, terms: Terms) -> List<Int> {
  List.filled_by(7, at => at).filter(at => terms.monday + at >= @first_day)
}

// What would be on offer of one product, if an offer went from `booked` to `wanted`.
fn Ledger.offered_after(
  self,
  sku: Str,
  terms: Terms,
  booked: Schedule,
  wanted: Schedule,
) -> Offered {
  var offered = @account(sku).offered
  for at in 0..7 {
    ahead = terms.monday + at - @first_day
    if ahead >= 0 and booked[at] != wanted[at] {
      offered[ahead] += terms.units(wanted[at], sku) - terms.units(booked[at], sku)
    }
  }

  offered
}

// Returns a product that would run short, if an offer went from `booked` to `wanted`.
pub fn Ledger.shortage(self, terms: Terms, booked: Schedule, wanted: Schedule) -> Shortage? {
  for sku in terms.skus() {
    offered = @offered_after(sku, terms, booked, wanted)
    if offered == @account(sku).offered { continue }
    if @account(sku).shelf.first_shortage(offered) is some(day) { return Shortage { sku, day } }
  }

  none
}

pub fn Ledger.rebook(edit self, terms: Terms, booked: Schedule, wanted: Schedule) {
  for sku in terms.skus() {
    offered = @offered_after(sku, terms, booked, wanted)
    @account(sku).offered = offered
  }
}

pub fn Ledger.project(self, sku: Str) -> List<ShelfDay> {
  account = @account(sku)
  account.shelf.project(account.offered)
}

pub fn Ledger.is_covered(self) -> Bool {
  @accounts.all((_, account) => account.shelf.first_shortage(account.offered) is none)
}
