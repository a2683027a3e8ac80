// How offers read to a shopper.
import json { Json }
import time { Date }
import ./days { Day, date_of }
import ./notice
import ./offer { Notice, Offer, Price, Schedule, Terms }
import ./state { State }

// `daily_limit` is how many deals the store will sell that day.
pub data SaleDay is Json { date: Date, title: Text, price: Price, daily_limit: Int? }

pub fn sale_days(terms: Terms, schedule: Schedule) -> List<SaleDay> {
  var days = List<SaleDay>()
  for at, slot in schedule {
    deal = terms.on_sale(slot) else continue
    days.push(SaleDay {
      date: date_of(terms.monday + at),
      title: deal.title,
      price: deal.price,
      daily_limit: terms.daily_limit(slot),
    })
  }

  days
}

// `days` includes those that have passed, and `today` is the one that applies now, if any does.
pub data FlyerOffer is Json {
  id: Text,
  title: Text,
  price: Price,
  today: SaleDay?,
  days: List<SaleDay>,
}

pub data NoticeView is Json { offer: Text, posted: Date, text: Text }

pub fn NoticeView.new(id: Str, offer: Offer, shown: Notice) -> NoticeView {
  NoticeView { offer: id, posted: date_of(shown.posted), text: notice.text(offer, shown) }
}

// `notices` has the latest for each offer that has changed. An offer stays listed even if it has
// lost all of its days.
pub data Flyer is Json { week: Date, notices: List<NoticeView>, offers: List<FlyerOffer> }

pub fn Flyer.new(state: State, monday: Day) -> Flyer {
  var offers = List<FlyerOffer>(), notices = List<NoticeView>()
  for ((_, id), offer) in state.offers.all().under(monday).to_list() {
    if offer.notices.last() is some(latest) { notices.push(NoticeView(id, offer, latest)) }
    days = sale_days(offer.terms, offer.schedule())
    today = days.first_where(sale => sale.date.day_number() == state.today)
    offers.push(FlyerOffer {
      id,
      title: offer.terms.deal.title,
      price: offer.terms.deal.price,
      today,
      days,
    })
  }

  Flyer { week: date_of(monday), notices, offers }
}
