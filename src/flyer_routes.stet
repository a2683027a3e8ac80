// The published flyer, which anyone may read, and from which the manager may withdraw an offer.
import error
import json { Json }
import time { Date }
import server/http { Anyone, Request, Response, Staff }
import server/verbs { Verbs }
import ./books
import ./days { monday_of, week_named }
import ./flyer { Flyer, NoticeList }
import ./offer { Reason }
import ./redraft

pub fn add_public_routes(edit router: http.Router<Text>) {
  router.read("GET /flyer", show_current)
  router.read("GET /flyers/:week", show)
  router.read("GET /flyers/:week/offers/:id/notices", list_notices)
}

pub fn add_manager_routes(edit router: http.Router<Text>) {
  router.write("POST /flyers/:week/offers/:id/withdraw", withdraw)
}

fn show_current(_: Anyone, request: Request) -> Flyer {
  books.read(request, state => Flyer(state, monday_of(state.today)))
}

fn show(_: Anyone, request: Request, week: Date) -> Flyer {
  monday = week_named(week)
  books.read(request, state => Flyer(state, monday))
}

fn list_notices(_: Anyone, request: Request, week: Date, id: Str) -> NoticeList {
  monday = week_named(week)
  books.read(request, state => NoticeList(state, monday, id))
}

// Shoppers are shown the reason.
data Withdrawal is Json { reason: Reason }

fn withdraw(
  manager: Staff<Text>,
  request: Request,
  week: Date,
  id: Str,
  form: Withdrawal,
) -> Response {
  monday = week_named(week)
  books.write(request, manager, (state, _) => {
    offer = error.found(state.offers.get((monday, id)))
    if offer.is_over(state.today) {
      fail error.conflict("that offer is over", code: "offer_over")
    }

    today = state.today
    _ = state.offers.update((monday, id), stored => stored.withdraw(form.reason, today))
    redraft.after_change(edit state, :more_stock)
    http.json_of(200, Flyer(state, monday))
  })
}
