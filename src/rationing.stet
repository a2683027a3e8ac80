// Shares the stock among the published offers, when the flyer is redrafted.
import ./bookings { Bookings, are_booked }
import ./comeback
import ./cut
import ./ledger { Ledger }
import ./offer { Offer }
import ./spare { Part }
import ./tries { Tries, max_tries }

// How many times an offer has tried to get its deal's days back, alone or together with others.
spec fn tries_at_restoring() -> Int {
  spare.fill(of: Part.deal).calls.size + comeback.try_days.calls.size
}

// Books published offers in an empty ledger, with a new schedule for each. In every stage, those
// that are earlier in the list get stock first.
pub fn refit(take ledger: Ledger, offers: [Offer]) -> Bookings {
  claim result.schedules.size == offers.size
    and are_booked(old ledger, result.ledger, offers, result.schedules)
  claim if succeeds { tries_at_restoring() <= max_tries + offers.size }

  var bookings = Bookings(ledger, offers), tries = Tries()

  // No substitute is booked until every deal has been cut, so none can cost a deal anything.
  cut_deals(edit bookings, edit tries)
  cut_substitutes(edit bookings)

  // Every offer has kept what it can before any is given more, so none is cut to restore another.
  share_spare_stock(edit bookings, edit tries)
  bookings
}

// What a deal frees by moving goes to the other deals that were cut, and may let another move.
fn cut_deals(edit bookings: Bookings, edit tries: Tries) {
  cut.keep_what_fits(edit bookings, :deal)
  cut.use_leftovers(edit bookings, :deal)
  while tries.are_left() and cut.move_low_days(edit bookings, :deal) {
    tries.count_round(bookings.offers.size)
    cut.use_leftovers(edit bookings, :deal)
  }
}

// The cut's last step waits until deals have had their turn at the spare stock.
fn cut_substitutes(edit bookings: Bookings) {
  cut.keep_what_fits(edit bookings, :substitute)
  cut.use_leftovers(edit bookings, :substitute)
}

// Deals get their days back first, and substitutes get what's left. Whenever that frees stock, it
// starts again from the deals, or a write that changed nothing would post a notice. If the tries
// run out, the deals that are still waiting keep their substitutes until the next redraft.
fn share_spare_stock(edit bookings: Bookings, edit tries: Tries) {
  claim if succeeds { tries_at_restoring() <= max_tries + bookings.offers.size }

  loop {
    invariant tries_at_restoring() <= min(tries.made, max_tries)

    restore_deals(edit bookings, edit tries)
    has_moved = cut.move_low_days(edit bookings, :substitute)
    if has_moved and tries.are_left() { continue }

    // New days for substitutes can change which deals could come back together.
    has_new_days = spare.fill_each(edit bookings, :substitute)
    if not has_new_days { return }
    has_restored = restore_together(edit bookings, edit tries)
    if not has_restored or not tries.are_left() { return }
  }
}

// A deal that comes back frees its substitute's goods, which may be what another was waiting for.
fn restore_deals(edit bookings: Bookings, edit tries: Tries) {
  claim if succeeds {
    tries_at_restoring() == tries.made - old tries.made
      and tries.made <= max(old tries.made, max_tries) + bookings.offers.size
  }

  loop {
    invariant tries_at_restoring() == tries.made - old tries.made
    invariant tries.made <= max(old tries.made, max_tries)

    has_restored_alone = spare.fill_each(edit bookings, :deal)
    tries.count_round(bookings.offers.size)

    // Those that can come back alone go first, but a long line of them mustn't use all the tries.
    may_go_together = not has_restored_alone or tries.are_half_used()
    has_restored_together = may_go_together and restore_together(edit bookings, edit tries)
    if not (has_restored_alone or has_restored_together) or not tries.are_left() { return }
  }
}

// Brings back deals that are kept off only by each other's substitutes, and returns whether there
// were any.
fn restore_together(edit bookings: Bookings, edit tries: Tries) -> Bool {
  claim tries_at_restoring() == tries.made - old tries.made
  claim tries.made == old tries.made or tries.made <= max_tries + bookings.offers.size

  found = comeback.find(bookings, edit tries) else return false
  bookings.try_rebook_each(found.cleared)
  bookings.try_rebook_each(found.restored)
  true
}
