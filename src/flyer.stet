// How offers read to a shopper. privacy.stet proves what these replies can't give away.
import error
import json { Json }
import time { Date }
import ./days { Day, date_of }
import ./notice
import ./offer { Corrections, Notice, Offer, Price, Sale, Schedule, Terms }
import ./state { State }

// `daily_limit` is how many deals the store will sell that day. `sold_out` is only in an offer's
// `today`, and only if it's true.
pub data SaleDay is Json {
  date: Date,
  title: Text,
  price: Price,
  daily_limit: Int?,
  sold_out: Bool? = none,
}

pub fn sale_days(terms: Terms, schedule: Schedule, corrections: Corrections) -> List<SaleDay> {
  with_dates(terms.monday, terms.sales(schedule, corrections))
}

fn with_dates(monday: Day, sales: [Sale?]) -> List<SaleDay> {
  var days = List<SaleDay>()
  for weekday, sale in sales {
    Sale { title, price, daily_limit } = sale else continue
    days.push(SaleDay { date: date_of(monday + weekday), title, price, daily_limit })
  }

  days
}

// `days` includes those that have passed, and `today` is the one that applies now, if any does.
pub data FlyerOffer is Json {
  id: Text,
  title: Text,
  price: Price,
  today: SaleDay?,
  days: List<SaleDay>,
}

pub fn FlyerOffer.new(id: Str, offer: Offer, today: Day, is_sold_out: Bool) -> FlyerOffer {
  days = sale_days(offer.terms, offer.schedule(), offer.corrections())
  sold_out: Bool? = if is_sold_out { true } else { none }
  FlyerOffer {
    id,
    title: offer.terms.deal.title,
    price: offer.prices().deal,
    today: days
      .first_where(sale => sale.date.day_number() == today)
      .map(sale => SaleDay { ..sale, sold_out }),
    days,
  }
}

pub data NoticeView is Json { offer: Text, posted: Date, text: Text }

pub fn NoticeView.new(id: Str, offer: Offer, shown: Notice) -> NoticeView {
  NoticeView { offer: id, posted: date_of(shown.posted), text: notice.text(offer, shown) }
}

// `notices` has the latest for each offer that has changed. An offer stays listed even if it has
// lost all of its days.
pub data Flyer is Json { week: Date, notices: List<NoticeView>, offers: List<FlyerOffer> }

pub fn Flyer.new(state: State, monday: Day) -> Flyer {
  flyer_of(state.offers.all().under(monday).to_list(), monday, state.today, state.sold_out())
}

fn flyer_of(rows: [((Day, Text), Offer)], monday: Day, today: Day, sold_out: [Text]) -> Flyer {
  var offers = List<FlyerOffer>(), notices = List<NoticeView>()
  for ((_, id), offer) in rows {
    if offer.notices.last() is some(latest) { notices.push(NoticeView(id, offer, latest)) }
    offers.push(FlyerOffer(id, offer, today, sold_out.has(id)))
  }

  Flyer { week: date_of(monday), notices, offers }
}

pub data NoticeList is Json { notices: List<NoticeView> }

pub fn NoticeList.new(state: State, monday: Day, id: Str) -> NoticeList {
  offer = error.found(state.offers.get((monday, id)))
  NoticeList { notices: offer.notices.map(notice => NoticeView(id, offer, notice)) }
}
