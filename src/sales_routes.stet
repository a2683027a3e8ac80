// The routes with which the till reports what has really sold today.
import error
import json { Json }
import time { Date }
import server/http { Request, Response, SignedIn }
import server/verbs { Verbs }
import ./books
import ./days { date_of, is_past_noon }
import ./product { Sku }
import ./redraft
import ./sales { Line, Total }
import ./state { State }

pub fn add_routes(edit router: http.Router<Text>) {
  router.read("GET /sales", show)

  // This has room for both lists at their longest, even if they're indented.
  router.with(http.Options { max_body: 1 << 20 }, group => group.write("POST /sales", report))
}

data ProductLineView is Json { sku: Text, units: Int, final: Bool }
data OfferLineView is Json { id: Text, deals: Int, final: Bool }
data SalesView is Json { date: Date, products: List<ProductLineView>, offers: List<OfferLineView> }

fn view(state: State) -> SalesView {
  products = state.product_lines.all().under(state.today).to_list()
  offers = state.offer_lines.all().under(state.today).to_list()
  SalesView {
    date: date_of(state.today),
    products: products.map((((_, sku), line)) => {
      ProductLineView { sku, units: line.total, final: line.is_final }
    }),
    offers: offers.map((((_, id), line)) => {
      OfferLineView { id, deals: line.total, final: line.is_final }
    }),
  }
}

fn show(_: SignedIn<Text>, request: Request) -> SalesView {
  books.read(request, state => view(state))
}

data ProductLineForm is Json { sku: Sku, units: Total }
data OfferLineForm is Json { id: Text, deals: Total }
type ProductLineForms = List<ProductLineForm> where it.size <= 2_000, "may have at most 2,000 lines"
type OfferLineForms = List<OfferLineForm> where it.size <= 2_000, "may have at most 2,000 lines"

data ReportForm is Json {
  date: Date,
  final: Bool = false,
  products: ProductLineForms = [],
  offers: OfferLineForms = [],
}

fn check_report(state: State, form: ReportForm, now: Moment) {
  if form.date.day_number() != state.today {
    fail error.conflict("only the sales of the store's day can be reported", code: "wrong_day")
  }

  if form.final and not is_past_noon(state.today, now) {
    fail error.conflict("a report can't be final before noon", code: "before_noon")
  }

  opened = state.opened_offers()
  if form.offers.find_where(line => not opened.has(line.id)) is some(at) {
    fail error.conflict("offers[{at}] wasn't on sale when today opened", code: "not_on_sale")
  }

  for at, line in form.products {
    error.check(
      state.products.has(line.sku),
      "products[{at}] isn't a known product",
      "unknown_product",
    )
  }
}

fn report(caller: SignedIn<Text>, request: Request, form: ReportForm) -> Response {
  books.write(request, caller, (state, tx) => {
    check_report(state, form, tx.now)
    is_final = form.final
    products = Map.of(form.products, line => (Text(line.sku), Line { total: line.units, is_final }))
    offers = Map.of(form.offers, line => (line.id, Line { total: line.deals, is_final }))
    error.check(
      products.size == form.products.size and offers.size == form.offers.size,
      "a SKU or an id is listed twice",
      "listed_twice",
    )

    state.take_report(products, offers)
    redraft.after_change(edit state, :low_stock)
    http.json_of(200, view(state))
  })
}
