// Shares the stock among the published offers, when the flyer is redrafted.
import ./bookings { Bookings, are_booked }
import ./comeback
import ./cut
import ./ledger { Ledger }
import ./offer { Offer }
import ./spare

// This bounds a redraft's time. It allows 5 rounds of four full flyers, or 100 rounds of 20 offers.
const max_restore_tries = 2_000

// Brings back deals that are kept off only by each other's substitutes, and returns whether there
// were any.
fn restore_together(edit bookings: Bookings, edit tries: Int) -> Bool {
  claim spare.fill(of: spare.Part.deal).calls.size == 0
    and comeback.try_days.calls.size == tries - old tries
  claim tries == old tries or tries <= max_restore_tries + bookings.offers.size

  found = comeback.find(bookings, edit tries, max_restore_tries) else return false
  bookings.try_rebook_each(found.cleared)
  bookings.try_rebook_each(found.restored)
  true
}

// Books published offers in an empty ledger, and returns a schedule for each. Deals get stock
// before substitutes, and within each, the earlier in the list get it first. Every offer keeps what
// it can of its days before any is given more, so no offer is cut to restore another.
pub fn refit(take ledger: Ledger, offers: [Offer]) -> Bookings {
  claim result.schedules.size == offers.size
    and are_booked(old ledger, result.ledger, offers, result.schedules)
  claim if succeeds {
    spare.fill(of: spare.Part.deal).calls.size + comeback.try_days.calls.size
      <= max_restore_tries + offers.size
  }

  var bookings = Bookings(ledger, offers), tries = 0
  cut.keep_what_fits(edit bookings, :deal)
  loop {
    cut.use_leftovers(edit bookings, :deal)
    if tries >= max_restore_tries { break }
    if not cut.move_low_days(edit bookings, :deal) { break }
    tries += offers.size
  }

  // No substitute has been booked until now, so none has cost a deal anything.
  cut.keep_what_fits(edit bookings, :substitute)
  cut.use_leftovers(edit bookings, :substitute)

  // A deal that comes back frees its substitute's goods, which may be what another was waiting for.
  // If the tries run out, the rest keep their substitutes until the next redraft.
  loop {
    invariant spare.fill(of: spare.Part.deal).calls.size + comeback.try_days.calls.size
      <= min(tries, max_restore_tries)

    var has_freed = spare.fill_each(edit bookings, :deal)
    tries += offers.size

    // Those that can come back alone go first, but a long line of them mustn't use all the tries.
    if not has_freed or tries >= max_restore_tries / 2 {
      has_freed = restore_together(edit bookings, edit tries) or has_freed
    }

    if has_freed and tries < max_restore_tries { continue }
    has_freed = cut.move_low_days(edit bookings, :substitute)
    if has_freed and tries < max_restore_tries { continue }

    // New days for substitutes can change who wins the stock, which mustn't wait for an idle write.
    has_freed =
      spare.fill_each(edit bookings, :substitute) and restore_together(edit bookings, edit tries)
    if not has_freed or tries >= max_restore_tries { break }
  }

  bookings
}
