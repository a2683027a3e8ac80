// The published flyer, which anyone may read. The manager may withdraw an offer, or correct its
// prices.
import error
import json { Json }
import time { Date }
import server/http { Anyone, Request, Response, Staff }
import server/verbs { Verbs }
import ./books
import ./days { Day, monday_of, week_named }
import ./flyer { Flyer, NoticeList }
import ./offer { Offer, Price, Prices, Reason }
import ./rationing
import ./redraft
import ./state { State }

pub fn add_public_routes(edit router: http.Router<Text>) {
  router.read("GET /flyer", show_current)
  router.read("GET /flyers/:week", show)
  router.read("GET /flyers/:week/offers/:id/notices", list_notices)
}

pub fn add_manager_routes(edit router: http.Router<Text>) {
  router.write("POST /flyers/:week/offers/:id/withdraw", withdraw)
  router.write("PATCH /flyers/:week/offers/:id", correct_prices)
}

fn show_current(_: Anyone, request: Request) -> Flyer {
  books.read(request, state => Flyer(state, monday_of(state.today)))
}

fn show(_: Anyone, request: Request, week: Date) -> Flyer {
  monday = week_named(week)
  books.read(request, state => Flyer(state, monday))
}

fn list_notices(_: Anyone, request: Request, week: Date, id: Str) -> NoticeList {
  monday = week_named(week)
  books.read(request, state => NoticeList(state, monday, id))
}

fn changeable_offer(state: State, monday: Day, id: Str) -> Offer {
  offer = error.found(state.offers.get((monday, id)))
  if offer.is_over(state.today) {
    fail error.conflict("that offer is over", code: "offer_over")
  }

  offer
}

// Shoppers are shown the reason.
data Withdrawal is Json { reason: Reason }

fn withdraw(
  manager: Staff<Text>,
  request: Request,
  week: Date,
  id: Str,
  form: Withdrawal,
) -> Response {
  monday = week_named(week)
  books.write(request, manager, (state, _) => {
    _ = changeable_offer(state, monday, id)
    today = state.today
    _ = state.offers.update((monday, id), stored => stored.withdraw(form.reason, today))
    redraft.after_change(edit state, :more_stock)
    http.json_of(200, Flyer(state, monday))
  })
}

data PriceForm is Json { price: Price?, substitute_price: Price? }

fn checked_prices(current: Prices, form: PriceForm) -> Prices {
  error.check(
    form.price is not none or form.substitute_price is not none,
    "send a price, a substitute_price or both",
    "no_price",
  )
  error.check(
    form.substitute_price is none or current.substitute is not none,
    "that offer has no substitute",
    "no_substitute",
  )

  Prices {
    deal: form.price else current.deal,
    substitute: form.substitute_price else current.substitute,
  }
}

fn correct_prices(
  manager: Staff<Text>,
  request: Request,
  week: Date,
  id: Str,
  form: http.Later<PriceForm>,
) -> Response {
  // Even with the same stock, a redraft may put back days that the last one had no tries left for.
  // So only the turn of the day may cause one here.
  claim never uses rationing.refit except [books.catch_up]

  monday = week_named(week)
  books.write(request, manager, (state, _) => {
    // No offer's days change in any other way.
    claim every key: (Day, Text) {
      state.offers.row(key)?.schedule() == (old state).offers.row(key)?.schedule()
    }

    current = changeable_offer(state, monday, id).prices()
    prices = checked_prices(current, form.read())
    if prices != current { state.correct_prices(monday, id, prices) }
    http.json_of(200, Flyer(state, monday))
  })
}
