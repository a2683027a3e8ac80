// The routes with which clerks draft a flyer's offers. A draft holds no stock.
import error
import json { Json }
import time { Date }
import server/http { Created, Reply, Request, Response, SignedIn }
import server/verbs { Verbs }
import ./books
import ./days { Day, date_of, week_named }
import ./offer { Deal, Deals, Draft, Weekday }
import ./state { State }

pub fn add_routes(edit router: http.Router<Text>) {
  router.read("GET /flyers/:week/drafts", list)
  router.write("POST /flyers/:week/drafts", add)
  router.write("PUT /flyers/:week/drafts/:id", rewrite)
  router.write("DELETE /flyers/:week/drafts/:id", discard)
}

data DraftView is Json {
  id: Text,
  deal: Deal,
  substitute: Deal?,
  starts: Date,
  ends: Date,
  daily_limit: Int?,
}

data DraftList is Json { drafts: List<DraftView> }

fn view(monday: Day, id: Str, draft: Draft) -> DraftView {
  DraftView {
    id,
    deal: draft.deal,
    substitute: draft.substitute,
    starts: date_of(monday + draft.first),
    ends: date_of(monday + draft.last),
    daily_limit: draft.daily_limit,
  }
}

fn list(_: SignedIn<Text>, request: Request, week: Date) -> DraftList {
  monday = week_named(week)
  books.read(request, state => {
    drafts = state.drafts.all().under(monday).to_list()
    DraftList { drafts: drafts.map((((_, id), draft)) => view(monday, id, draft)) }
  })
}

data DraftForm is Json {
  deal: Deal,
  substitute: Deal?,
  starts: Date?,
  ends: Date?,
  daily_limit: Deals?,
}

fn checked_weekday(monday: Day, date: Date) -> Weekday {
  Weekday.of(date.day_number() - monday)
    else fail error.bad_request("an offer's dates must be in its flyer's week", "bad_dates")
}

fn check_goods(state: State, deal: Deal) {
  is_known = deal.goods.all(good => state.products.has(good.sku))
  error.check(is_known, "a deal's goods must be known products", "unknown_product")
}

fn checked_draft(state: State, monday: Day, form: DraftForm) -> Draft {
  state.check_open(monday)
  check_goods(state, form.deal)
  if form.substitute is some(substitute) { check_goods(state, substitute) }

  first = if form.starts is some(date) { checked_weekday(monday, date) } else { 0 }
  last = if form.ends is some(date) { checked_weekday(monday, date) } else { 6 }
  error.check(first <= last, "an offer can't end before it starts", "bad_dates")
  error.check(
    (form.daily_limit else 0) < form.deal.extra_demand,
    "a daily limit must be below the extra demand",
    "bad_limit",
  )

  Draft { deal: form.deal, substitute: form.substitute, first, last, daily_limit: form.daily_limit }
}

fn add(caller: SignedIn<Text>, request: Request, week: Date, form: DraftForm) -> Response {
  monday = week_named(week)
  books.write(request, caller, (state, tx) => {
    (id, draft) = (tx.new_id(), checked_draft(state, monday, form))
    state.drafts.insert((monday, id), draft)
    Created(view(monday, id, draft)).respond()
  })
}

fn rewrite(
  caller: SignedIn<Text>,
  request: Request,
  week: Date,
  id: Str,
  form: DraftForm,
) -> Response {
  monday = week_named(week)
  books.write(request, caller, (state, _) => {
    _ = error.found(state.drafts.get((monday, id)))
    draft = checked_draft(state, monday, form)
    state.drafts.put((monday, id), draft)
    http.json_of(200, view(monday, id, draft))
  })
}

fn discard(caller: SignedIn<Text>, request: Request, week: Date, id: Str) -> Response {
  monday = week_named(week)
  books.write(request, caller, (state, _) => {
    _ = error.found(state.drafts.get((monday, id)))
    state.drafts.remove((monday, id))
    http.empty(204)
  })
}
