// The routes with which clerks enter flights, and say what became of them.
import error
import json { Json }
import time { Date }
import server/http { Created, Reply, Request, Response, SignedIn }
import server/verbs { Verbs }
import ./books
import ./days { Day, date_of }
import ./flight { Cargo, CargoLine, Flight }
import ./product { Name, max_lots_in_store }
import ./redraft
import ./state { State }

pub fn add_routes(edit router: http.Router<Text>) {
  router.read("GET /flights", list)
  router.read("GET /flights/:id", show)
  router.write("POST /flights/:id/cancel", cancel)

  // These may carry a whole manifest.
  router.with(http.Options { max_body: 512 << 10 }, group => {
    group.write("POST /flights", add)
    group.write("PATCH /flights/:id", amend)
    group.write("POST /flights/:id/land", land)
  })
}

data FlightView is Json { id: Text, name: Text, due: Date, status: Text, cargo: List<CargoLine>? }
data FlightList is Json { flights: List<FlightView> }

fn view(id: Str, flight: Flight, today: Day) -> FlightView {
  is_overdue = flight.status is :expected and flight.due < today
  status = if is_overdue { "overdue" } else { flight.status.name }
  FlightView { id, name: flight.name, due: date_of(flight.due), status, cargo: flight.cargo }
}

// Lists the flights that are still awaited, soonest first and without their cargo.
fn list(_: SignedIn<Text>, request: Request) -> FlightList {
  books.read(request, state => {
    awaited = state.flights.all_by(it => it.expected).to_list()
    FlightList {
      flights: awaited.map(((id, flight)) => FlightView {
        ..view(id, flight, state.today),
        cargo: none,
      }),
    }
  })
}

fn show(_: SignedIn<Text>, request: Request, id: Str) -> FlightView {
  books.read(request, state => view(id, error.found(state.flights.get(id)), state.today))
}

fn checked_due(state: State, due: Date) -> Day {
  error.check(due.day_number() >= state.today, "a flight can't be due before today", "past_date")
  due.day_number()
}

fn checked_cargo(state: State, cargo: Cargo) -> Cargo {
  for at, line in cargo {
    error.check(
      state.products.has(line.sku),
      "cargo[{at}] isn't a known product",
      "unknown_product",
    )
  }

  cargo
}

fn awaited_flight(state: State, id: Str) -> Flight {
  flight = error.found(state.flights.get(id))
  if flight.status is not :expected {
    fail error.conflict("that flight is already marked {flight.status}", code: "flight_closed")
  }

  flight
}

data FlightForm is Json { name: Name, due: Date, cargo: Cargo }

fn add(caller: SignedIn<Text>, request: Request, form: FlightForm) -> Response {
  books.write(request, caller, (state, tx) => {
    id = tx.new_id()
    flight = Flight {
      name: form.name,
      due: checked_due(state, form.due),
      cargo: checked_cargo(state, form.cargo),
    }

    state.flights.insert(id, flight)
    redraft.after_change(edit state, :delivery_changed)
    Created(view(id, flight, state.today)).respond()
  })
}

data Amendment is Json { due: Date?, cargo: Cargo? }

fn amend(caller: SignedIn<Text>, request: Request, id: Str, form: Amendment) -> Response {
  books.write(request, caller, (state, _) => {
    var flight = awaited_flight(state, id)
    was_due = flight.due
    if form.due is some(due) { flight.due = checked_due(state, due) }
    if form.cargo is some(cargo) { flight.cargo = checked_cargo(state, cargo) }
    state.flights.put(id, flight)
    redraft.after_change(
      edit state,
      if flight.due > was_due { :flight_delayed } else { :delivery_changed },
    )
    http.json_of(200, view(id, flight, state.today))
  })
}

fn cancel(caller: SignedIn<Text>, request: Request, id: Str) -> Response {
  books.write(request, caller, (state, _) => {
    flight = Flight { ..awaited_flight(state, id), status: :canceled }
    state.flights.put(id, flight)
    redraft.after_change(edit state, :flight_canceled)
    http.json_of(200, view(id, flight, state.today))
  })
}

// `cargo` is what really came, if that wasn't what was expected.
data Landing is Json { cargo: Cargo? }

fn land(caller: SignedIn<Text>, request: Request, id: Str, form: Landing) -> Response {
  books.write(request, caller, (state, _) => {
    var flight = Flight { ..awaited_flight(state, id), status: :landed, due: state.today }
    if form.cargo is some(cargo) { flight.cargo = checked_cargo(state, cargo) }
    state.flights.put(id, flight)

    for at, line in flight.cargo {
      var product = state.known_product(line.sku)
      if product.lots.size >= max_lots_in_store {
        fail error.conflict(
          "cargo[{at}] would give its product too many lots, so first count it with without_cargo",
          code: "too_many_lots",
        )
      }

      product.receive(line.lot(state.today))
      state.products.put(line.sku, product)
    }

    redraft.after_change(edit state, :delivery_changed)
    http.json_of(200, view(id, flight, state.today))
  })
}
