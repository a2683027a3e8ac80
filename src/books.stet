// Reads and changes the store's books, which are first brought up to the day on its clocks.
import error
import settings
import zone
import server/http { Request, Response }
import server/jobs
import server/saved_state
import ./days { Day, day_at, monday_of, weekday }
import ./redraft
import ./state { database, open_week_count, State }

// 2025-01-01. A clock that shows an earlier day has been reset, as by a power cut.
const earliest_day = 20_089

// A clock that steps back over midnight doesn't reopen yesterday. One that goes back further is
// being put right, and the books follow it, unless it has been reset.
fn is_up_to_date(state: State, today: Day) -> Bool {
  today <= state.today <= today + 1 or today < earliest_day
}

// Moves on a day, and counts that day's offers as sold.
fn open_next_day(edit state: State) {
  state.today += 1
  for offer in state.offers.all().under(monday_of(state.today)).values() {
    slot = offer.schedule()[weekday(state.today)]
    if slot is :off { continue }
    for sku in offer.terms.skus() {
      var product = state.known_product(sku)
      product.put_on_offer(offer.terms.units(slot, sku))
      state.products.put(sku, product)
    }
  }
}

// Moves on to a day that was never saved. If the server was down, its offers ran as the flyer had
// them. But if it only couldn't save, shoppers were shown that day's redraft. The books can't tell
// which, so they count whichever took more of each product.
fn open_missed_day(edit state: State) {
  var redrafted = copy state

  // allow(lost-edit): it's a dry run
  redraft.overnight(edit redrafted, :flight_delayed)
  open_next_day(edit redrafted)
  open_next_day(edit state)

  for offer in state.offers.all().under(monday_of(state.today)).values() {
    for sku in offer.terms.skus() {
      var product = state.known_product(sku)
      more = redrafted.known_product(sku).on_offer - product.on_offer
      if more <= 0 { continue }
      product.put_on_offer(more)
      state.products.put(sku, product)
    }
  }
}

// A product that's dated after `state.today` wouldn't run down until that date came round again.
fn turn_back_products(edit state: State) {
  for sku in state.products.keys_in(:all) {
    product = state.products.get(sku) else continue
    if product.as_of > state.today + 1 { state.products.put(sku, product.on(state.today)) }
  }
}

pub fn catch_up(edit state: State, today: Day) {
  if is_up_to_date(state, today) { return }

  is_put_right = today < state.today
  end_of_flyers = monday_of(state.today) + 7 * open_week_count
  while state.today < min(today - 1, end_of_flyers) { open_missed_day(edit state) }
  state.today = today - 1
  if is_put_right {
    turn_back_products(edit state)
    redraft.after_clock_is_put_right(edit state, today)
  }

  redraft.overnight(edit state, if is_put_right { :clock_put_right } else { :flight_delayed })
  open_next_day(edit state)
  if is_put_right { state.recall_sales() }
  redraft.after_change(edit state, :low_stock)
}

// Opens each day at the store's midnight. Until that's saved, reads have to do it on a copy.
pub fn open_each_day() {
  jobs.daily(database, "open the day", settings.Given<zone.Zone>.get(), (state, tx) => {
    catch_up(edit state, day_at(tx.now))
  })
}

// A clock may be put right at any time. If that waited for midnight, the day would never be saved.
pub fn check_clock_each_hour() {
  jobs.every(database, "check the clock", 1h, (state, tx) => catch_up(edit state, day_at(tx.now)))
}

pub fn read<T: Copy + Owned>(request: Request, look: pure fn(State) -> T fails error.Error) -> T {
  today = day_at(Clock.now())
  database.read(request, state => {
    if is_up_to_date(state, today) { return look(state) }
    var current = copy state

    // allow(lost-edit): a read saves nothing, and the next write catches up for itself
    catch_up(edit current, today)
    look(current)
  })
}

pub fn write(
  request: Request,
  caller: any saved_state.Author,
  change: saved_state.Edit<State, Response>,
) -> Response {
  database.write(request, caller, (state, tx) => {
    catch_up(edit state, day_at(tx.now))
    change(edit state, edit tx)
  })
}
