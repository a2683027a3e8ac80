// Keeps the schedules that a redraft is working out in step with its ledger.
part proofs/bookings

import ./days { Day }
import ./ledger { Ledger }
import ./offer { Offer, Schedule, no_days }
import ./shelf { horizon }

// The units of a product that the first `count` offers take on a day, if they run by `schedules`.
spec fn units_taken(offers: [Offer], schedules: [Schedule], count: Int, sku: Str, day: Day) -> Int {
  if count <= 0 or count > offers.size or count > schedules.size { return 0 }
  last = offers[count - 1].terms.promised_on(schedules[count - 1], sku, day)
  units_taken(offers, schedules, count - 1, sku, day) + last
}

// Says that each schedule has been booked once, and that this has left no shelf short.
pub spec fn are_booked(
  before: Ledger,
  after: Ledger,
  offers: [Offer],
  schedules: [Schedule],
) -> Bool {
  opaque
  after.has_shelves_of(before)
    and (not before.covers_bookings() or after.covers_bookings())
    and every sku: Text {
      every ahead in 0..horizon {
        after.booked(sku)[ahead]
          == before.booked(sku)[ahead]
            + units_taken(offers, schedules, schedules.size, sku, before.first_day + ahead)
      }
    }
}

// Each offer has its new schedule at the same place, and still has its old one as `schedule()`.
pub type Bookings {
  pub readonly offers: [Offer],
  pub readonly schedules: List<Schedule>,
  pub readonly ledger: Ledger,
  pub readonly first_ledger: ProofOnly<Ledger>,
}
  claim @schedules.size == @offers.size and are_booked(@first_ledger, @ledger, @offers, @schedules)

// The offers start with nothing on sale on any day to come.
pub fn Bookings.new(take ledger: Ledger, offers: [Offer]) -> Bookings {
  claim result.offers == offers and result.first_ledger == old ledger

  schedules = offers.map(offer => offer.changed_from(ledger.first_day, no_days))
  Bookings { offers, schedules, first_ledger: proof_only(ledger), ledger }
}

pub spec fn Bookings.has_room(self, at: Int, wanted: Schedule) -> Bool {
  0 <= at < @offers.size and @ledger.has_room(@offers[at].terms, @schedules[at], wanted)
}

// Returns whether stock covers another schedule for the offer at `at`.
pub fn Bookings.fits(self, at: Int, wanted: Schedule) -> Bool {
  claim result == @has_room(at, wanted)

  @ledger.shortage(@offers[at].terms, @schedules[at], wanted, :seven_days) is none
}

// Gives the offer at `at` another schedule.
pub fn Bookings.rebook(edit self, at: Int, wanted: Schedule) {
  proved require @has_room(at, wanted)

  spec before = @schedules
  @ledger.rebook(@offers[at].terms, @schedules[at], wanted)
  @schedules[at] = wanted
  proof one_schedule_differs(@offers, before, @schedules, at, @offers.size)
}

// Does the same for each offer in turn, and skips any that doesn't fit.
pub fn Bookings.try_rebook_each(edit self, wanted: [Schedule]) {
  for at in 0..@offers.size {
    if @fits(at, wanted[at]) { @rebook(at, wanted[at]) }
  }
}
