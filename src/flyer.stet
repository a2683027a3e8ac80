// How offers read to a shopper.
import json { Json }
import time { Date }
import ./days { Day, date_of }
import ./offer { Price, Schedule, Slot, Terms }
import ./state { State }

// `daily_limit` is how many deals the store will sell that day.
pub data SaleDay is Json { date: Date, title: Text, price: Price, daily_limit: Int? }

// Stock that's set aside for all of the estimated demand needs no limit.
fn daily_limit(terms: Terms, slot: Slot) -> Int? {
  if slot.deals() < (try terms.on_sale(slot)).extra_demand { slot.deals() } else { none }
}

pub fn sale_days(terms: Terms, schedule: Schedule) -> List<SaleDay> {
  var days = List<SaleDay>()
  for at, slot in schedule {
    deal = terms.on_sale(slot) else continue
    days.push(SaleDay {
      date: date_of(terms.monday + at),
      title: deal.title,
      price: deal.price,
      daily_limit: daily_limit(terms, slot),
    })
  }

  days
}

// `days` includes those that have passed, and `today` is the one that applies now, if any does.
pub data FlyerOffer is Json {
  id: Text,
  title: Text,
  price: Price,
  today: SaleDay?,
  days: List<SaleDay>,
}

pub data Flyer is Json { week: Date, offers: List<FlyerOffer> }

pub fn Flyer.new(state: State, monday: Day) -> Flyer {
  var offers = List<FlyerOffer>()
  for ((_, id), offer) in state.offers.all().under(monday).to_list() {
    days = sale_days(offer.terms, offer.schedule())
    today = days.first_where(sale => sale.date.day_number() == state.today)
    offers.push(FlyerOffer {
      id,
      title: offer.terms.deal.title,
      price: offer.terms.deal.price,
      today,
      days,
    })
  }

  Flyer { week: date_of(monday), offers }
}
