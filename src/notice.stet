// Puts a change to an offer in words for shoppers.
import zone
import ./days { Day, date_of }
import ./offer { Cause, Notice, Offer, Sale, Schedule, Slot }

fn headline(title: Str, cause: Cause) -> Text {
  why = match cause {
    :flight_delayed => "The freight flight is delayed"
    :flight_canceled => "The freight flight is canceled"
    :delivery_changed => "A freight delivery has changed"
    :low_stock => "Stock is lower than we need"
    :more_stock => "We now expect more stock"
    :clock_put_right => "The store's calendar was wrong"
    :price_corrected => "We have corrected a price"
    :withdrawn(reason) => return "We have withdrawn our offer of {title} ({reason})."
  }

  "{why}, so our offer of {title} has changed."
}

fn day_name(day: Day) -> Text { zone.format("%a %-d %b", date_of(day).start_of_day()) }

fn describe(slot: Slot, on_sale: Sale?) -> Text {
  sale = on_sale else return "not on offer"
  limit = if sale.daily_limit is some(deals) { ", first {deals} sold each day" } else { "" }
  instead = if slot is :substitute(_) { " instead" } else { "" }
  "{sale.title} at {sale.price}{instead}{limit}"
}

// A notice gives every advertised day that's left, so it makes sense without the earlier ones.
fn describe_days(monday: Day, published: Schedule, notice: Notice, sales: [Sale?]) -> Text {
  days_left = List.filled_by(7, weekday => weekday).filter(weekday => {
    monday + weekday >= notice.posted and published[weekday] is not :off
  })

  var words = ""
  for run in days_left.chunks_by(weekday => notice.schedule[weekday]) {
    (first, last) = (monday + run[0], monday + run[run.size - 1])
    dates = if first == last { day_name(first) } else { "{day_name(first)} to {day_name(last)}" }
    words.add(" {dates}: {describe(notice.schedule[run[0]], sales[run[0]])}.")
  }

  words
}

pub fn text(offer: Offer, notice: Notice) -> Text {
  terms = offer.terms
  sales = terms.sales(notice.schedule, notice.corrections)
  days = describe_days(terms.monday, offer.published, notice, sales)
  headline(terms.deal.title, notice.cause) + days
}
