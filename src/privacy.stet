// Proves what a shopper can't learn from the flyer or its notices. Nothing calls this code.
//
// It's about the books as they stand. Bringing them up to a new day is left to the tests.
import error
import ./days { Day }
import ./flyer { Flyer, FlyerOffer, NoticeList, NoticeView }
import ./offer { Notice, Offer, Schedule, Slot, has_no_substitute }
import ./state { State }

// Every public route that reads the books. Add a case for each new one.
pub type Get = flyer(monday: Day) | notices(monday: Day, id: Text)

type Outcome = flyer(Flyer) | notices(NoticeList) | refused(error.Error)

fn outcome_of(state: State, get: Get) -> Outcome {
  match get {
    :flyer(monday) => :flyer(Flyer(state, monday))
    :notices(monday, id) => {
      :notices(NoticeList(state, monday, id) catch refusal { return :refused(refusal) })
    }
  }
}

// Given the same date and published offers, and that the same ones have sold out, any other drafts,
// products, flights and sales give a shopper the same reply, or the same refusal.
pub fn only_published_offers_show(state: State, edit other: State, get: Get) -> ProofOnly<Bool>
    fails nothing {
  claim result

  other.today = state.today
  other.offers = copy state.offers
  if state.sold_out() != other.sold_out() { return proof_only(true) }
  (first, second) = (outcome_of(state, get), outcome_of(other, get))
  proof_only(identical(first, second))
}

spec fn differ_only_in_substitute(a: Offer, b: Offer) -> Bool {
  a.terms.monday == b.terms.monday
    and a.terms.deal == b.terms.deal
    and a.prices().deal == b.prices().deal
    and a.published == b.published
    and a.notices == b.notices
}

// An offer's entry in the flyer says nothing of its substitute, unless that's on sale on some day.
pub proof fn entry_hides_unused_substitute(
  id: Str,
  a: Offer,
  b: Offer,
  today: Day,
  is_sold_out: Bool,
) {
  require differ_only_in_substitute(a, b), has_no_substitute(a.schedule())
  claim if FlyerOffer(id, a, today, is_sold_out) returns first
      and FlyerOffer(id, b, today, is_sold_out) returns second {
    first == second
  }
}

// Nor does whether it has sold out.
pub proof fn sold_out_hides_unused_substitute(a: Offer, b: Offer, slot: Slot, deals: Int) {
  require differ_only_in_substitute(a, b), slot is not :substitute(_)
  claim a.terms.is_sold_out(slot, deals) == b.terms.is_sold_out(slot, deals)
}

// Nor does a notice, unless it puts the substitute on sale.
pub proof fn notice_hides_unused_substitute(id: Str, a: Offer, b: Offer, notice: Notice) {
  require differ_only_in_substitute(a, b), has_no_substitute(notice.schedule)
  claim if NoticeView(id, a, notice) returns first and NoticeView(id, b, notice) returns second {
    first == second
  }
}
