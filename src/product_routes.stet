// The routes with which clerks enter products and count their stock.
import error
import json { Json }
import time { Date }
import server/http { Request, Response, SignedIn }
import server/verbs { Verbs }
import ./books
import ./days { date_of, is_past_noon }
import ./product { Name, Product, Sku, max_lots }
import ./redraft
import ./shelf { Lot, Units, UsualSales }
import ./state { FlightNotLanded }

pub fn add_routes(edit router: http.Router<Text>) {
  router.read("GET /products", list)
  router.read("GET /products/:sku", show)
  router.write("PUT /products/:sku", save)
  router.write("PUT /products/:sku/stock", count)
  router.read("GET /products/:sku/projection", project)
}

data LotView is Json { units: Int, expires: Date? }

data ProductView is Json {
  sku: Text,
  name: Text,
  usual_sales: UsualSales,
  reserve: Int,
  lots: List<LotView>,
  on_offer_today: Int,
}

fn view(sku: Str, product: Product) -> ProductView {
  var lots = List<LotView>()
  for at, lot in product.stock() {
    is_sold_out = lot.units == 0 and product.lots[at].units > 0
    if not is_sold_out {
      lots.push(LotView { units: lot.units, expires: lot.expiry_date() })
    }
  }

  ProductView {
    sku,
    name: product.name,
    usual_sales: product.usual_sales,
    reserve: product.reserve,
    lots,
    on_offer_today: product.on_offer,
  }
}

data Page is http.Query { from: Text = "" }
data ProductList is Json { products: List<ProductView>, next: Text? }

fn list(_: SignedIn<Text>, request: Request, wanted: Page) -> ProductList {
  books.read(request, state => {
    page = state.products.all()
      .page(wanted.from, 200, (sku, product) => { view(sku, product.on(state.today)) })

    ProductList { products: page.items, next: page.next }
  })
}

fn show(_: SignedIn<Text>, request: Request, sku: Sku) -> ProductView {
  books.read(request, state => view(sku, error.found(state.product(sku))))
}

data ProductForm is Json { name: Name, usual_sales: UsualSales, reserve: Units }

fn save(caller: SignedIn<Text>, request: Request, sku: Sku, form: ProductForm) -> Response {
  books.write(request, caller, (state, _) => {
    var product =
      state.product(sku) else Product(form.name, form.usual_sales, form.reserve, state.today)
    product.name = form.name
    product.usual_sales = form.usual_sales
    product.reserve = form.reserve
    state.products.put(sku, product)
    redraft.after_change(edit state, :low_stock)
    http.json_of(200, view(sku, product))
  })
}

data LotForm is Json { units: Units, expires: Date? }
type LotForms = List<LotForm> where it.size <= max_lots, "may have at most 50 lots"
data CountForm is Json { lots: LotForms, after_closing: Bool = false, without_cargo: Bool = false }

// An error.Error's message is logged, so it can't hold a flight's name. This has the same fields.
data Refusal is Json { error: Text, message: Text }

fn refuse_count(flight: FlightNotLanded) -> Response {
  message = "This product is on the flight \"{flight.name}\" ({flight.id}), which is due. "
    + "Mark it as landed and then count, or send without_cargo: true if the count holds none of "
    + "its cargo."
  http.json(409, json.encode(Refusal { error: "flight_not_landed", message }))
}

fn count(caller: SignedIn<Text>, request: Request, sku: Sku, form: CountForm) -> Response {
  books.write(request, caller, (state, tx) => {
    _ = error.found(state.products.get(sku))
    lots = form.lots.map(lot => Lot(lot.units, state.today, lot.expires))

    // Before noon it was last night's closing, and all of today's sales are still to come.
    is_after_closing = form.after_closing and is_past_noon(state.today, tx.now)
    state.count(sku, lots, is_after_closing, form.without_cargo) catch flight {
      return refuse_count(flight)
    }

    redraft.after_change(edit state, :low_stock)
    http.json_of(200, view(sku, state.known_product(sku)))
  })
}

data DayView is Json {
  date: Date,
  arrived: Int,
  opening: Int,
  usual_sales: Int,
  offered: Int,
  left: Int,
  expiring: Int,
}

data Projection is Json { sku: Text, reserve: Int, days: List<DayView> }

fn project(_: SignedIn<Text>, request: Request, sku: Sku) -> Projection {
  books.read(request, state => {
    product = error.found(state.product(sku))
    days = state.ledger([sku]).project(sku).map(day => DayView {
      date: date_of(day.day),
      arrived: day.arrived,
      opening: day.opening,
      usual_sales: day.usual_sales,
      offered: day.offered,
      left: day.left,
      expiring: day.expiring,
    })

    Projection { sku, reserve: product.reserve, days }
  })
}
