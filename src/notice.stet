// Puts a change to an offer in words for shoppers.
import zone
import ./days { Day, date_of }
import ./offer { Cause, Notice, Offer, Slot, Terms }

fn headline(title: Str, cause: Cause) -> Text {
  why = match cause {
    :flight_delayed => "The freight flight is delayed"
    :flight_canceled => "The freight flight is canceled"
    :delivery_changed => "A freight delivery has changed"
    :low_stock => "Stock is lower than we need"
    :more_stock => "We now expect more stock"
    :withdrawn(reason) => return "We have withdrawn our offer of {title} ({reason})."
  }

  "{why}, so our offer of {title} has changed."
}

fn day_name(day: Day) -> Text { zone.format("%a %-d %b", date_of(day).start_of_day()) }

fn describe(terms: Terms, slot: Slot) -> Text {
  deal = terms.on_sale(slot) else return "not on offer"
  limit = if terms.daily_limit(slot) is some(deals) { ", first {deals} sold each day" } else { "" }
  instead = if slot is :substitute(_) { " instead" } else { "" }
  "{deal.title} at {deal.price}{instead}{limit}"
}

// A notice gives every advertised day that's left, so it makes sense without the earlier ones.
pub fn text(offer: Offer, notice: Notice) -> Text {
  terms = offer.terms
  days_left = List.filled_by(7, at => at).filter(at => {
    terms.monday + at >= notice.posted and offer.published[at] is not :off
  })

  var words = headline(terms.deal.title, notice.cause)
  for run in days_left.chunks_by(at => notice.schedule[at]) {
    (first, last) = (terms.monday + run[0], terms.monday + run[run.size - 1])
    dates = if first == last { day_name(first) } else { "{day_name(first)} to {day_name(last)}" }
    words.add(" {dates}: {describe(terms, notice.schedule[run[0]])}.")
  }

  words
}
