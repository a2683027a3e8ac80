// A model of the town, written from the spec. It keeps the real shelves unit by unit, and knows the
// service only by its API. Each day, shoppers come for all that the flyer promises, and the model
// checks that they find it, in date and without touching the reserve.
import json { Json }
import time { Date }
import server/scenarios { TestClient, anonymous, as_user, day, wait }

pub type Item = Int where 0 <= it <= 2
pub type Few = Int where 1 <= it <= 4
pub type Soon = Int where 0 <= it <= 9
pub type Amount = Int where 0 <= it <= 150

pub data Batch { item: Item, units: Amount, life: Soon? }
pub data Meal { items: [Item; 2], demand: Few }

pub type Step =
  | count(Batch)
  | book_flight(Batch, Soon)
  | delay(Few)
  | cancel
  | land(Amount?)
  | publish(Meal, Meal?, Bool)
  | withdraw(Soon)
  | pass_days(Few)

const usual_sales = [0, 1, 3]
const reserves = [4, 0, 6]

data Flight { path: Text, due: Int, item: Item, units: Int, expires: Int }

data Sale is Json { date: Date, title: Text, daily_limit: Int? }
data Listed is Json { id: Text, today: Sale?, days: List<Sale> }
data Posted is Json { offer: Text, text: Text }
data Flyer is Json { notices: List<Posted>, offers: List<Listed> }
data History is Json { notices: List<Posted> }

// An offer as shoppers last saw it.
data Seen { path: Text, days: List<Sale>, notice_count: Int }

// Days are counted from Monday 2027-03-01.
pub type Town {
  manager: TestClient,
  today: Int = 0,
  shelves: List<List<Int>> = [[], [], []],  // each unit's last day, soonest first
  flights: List<Flight> = [],
  meals: Map<Text, Meal> = Map(),  // by title
  weeks: Set<Text> = Set(),
  seen: List<Seen> = [],
  pub readonly deals_sold: Int = 0,
}

fn date(days: Int) -> Date {
  Date.read("2027-03-01")?.plus_days(days) else panic("that's a date")
}

fn read<T: Json + Owned>(path: Str) -> T { json.decode<T>(anonymous().get(path).body) }

fn log_in() -> TestClient {
  as_user("mary").with_login(anonymous().post("/login", "name=mary&password=mary+password", :form))
}

pub fn Town.new() -> Town {
  town = Town { manager: log_in() }
  for item in 0..3 { town.enter_product(item) }
  town
}

fn Town.enter_product(self, item: Item) {
  form = json.object()
    .put("name", "Item")
    .put("usual_sales", List.filled(7, usual_sales[item]))
    .put("reserve", reserves[item])
  expect @manager.put("/products/{item}", form.finish()).status() == 200
}

data CargoLine is Json { sku: Text, units: Int, expires: Date }
data CountedLot is Json { units: Int, expires: Date }
data Good is Json { sku: Text, units: Int }
data Deal is Json { title: Text, price: Int, goods: List<Good>, extra_demand: Int }
data Draft is Json { deal: Deal, substitute: Deal? }

fn Flight.cargo(self) -> List<CargoLine> {
  [CargoLine { sku: "{@item}", units: @units, expires: date(@expires) }]
}

fn Town.deal_for(edit self, meal: Meal) -> Deal {
  title = "Meal {@meals.size}"
  @meals[title] = meal
  var goods = List<Good>()
  for item in meal.items { goods.push(Good { sku: "{item}", units: 1 }) }
  Deal { title, price: 5, goods, extra_demand: meal.demand }
}

fn Town.publish(edit self, meal: Meal, substitute: Meal?, is_next_week: Bool) {
  week = "/flyers/{date(@today - @today % 7 + if is_next_week { 7 } else { 0 })}"
  var draft = Draft { deal: @deal_for(meal), substitute: none }
  if substitute is some(other) { draft.substitute = @deal_for(other) }
  expect @manager.post("{week}/drafts", json.encode(draft)).status() == 201

  plan = @manager.get("{week}/plan").text_at("plan")
  reply = @manager.post("{week}/publish", json.object().put("plan", plan).finish())
  expect reply.status() == 200 or reply.text_at("error") == "nothing_to_publish"
  @weeks.add(week)
}

// Shoppers come for the offers and their usual goods, and then what has expired is thrown out.
fn Town.trade(edit self) {
  var on_offer = [0, 0, 0]
  for offer in read<Flyer>("/flyer").offers {
    sale = offer.today else continue
    meal = @meals.get(sale.title) else panic("the flyer has a deal that nobody drafted")
    deals = sale.daily_limit else meal.demand
    for item in meal.items { on_offer[item] += deals }
    @deals_sold += deals
  }

  for item, edit shelf in @shelves {
    wanted = usual_sales[item] + on_offer[item]
    if on_offer[item] > 0 { expect shelf.size >= wanted + reserves[item] }
    shelf.remove_range(0, min(wanted, shelf.size))
  }

  wait(day)
  @today += 1
  if @today % 7 == 0 { @manager = log_in() }  // A session lasts only 30 days.
  for edit shelf in @shelves { shelf.retain(last_day => last_day >= @today) }
}

fn Town.shelve(edit self, item: Item, units: Int, expires: Int) {
  if expires < @today { return }
  @shelves[item].grow_by(units, expires)
  @shelves[item].sort()
}

fn Town.act(edit self, step: Step) {
  match step {
    :count(batch) => {
      expires = @today + (batch.life else 999)
      @shelves[batch.item].clear()
      @shelve(batch.item, batch.units, expires)
      form = json.object().put("lots", [CountedLot { units: batch.units, expires: date(expires) }])
      expect @manager.put("/products/{batch.item}/stock", form.finish()).status() == 200
    }
    :book_flight(batch, days) => {
      due = @today + days
      flight = Flight {
        path: "",
        due,
        item: batch.item,
        units: batch.units,
        expires: due + (batch.life else 999),
      }

      form =
        json.object().put("name", "Freighter").put("due", date(due)).put("cargo", flight.cargo())
      id = @manager.post("/flights", form.finish()).text_at("id")
      @flights.push(Flight { ..flight, path: "/flights/{id}" })
    }
    :delay(days) => if not @flights.is_empty() {
      @flights[0].due = max(@flights[0].due, @today) + days
      form = json.object().put("due", date(@flights[0].due))
      expect @manager.patch(@flights[0].path, form.finish()).status() == 200
    }
    :cancel => if @flights.pop() is some(flight) {
      expect @manager.post("{flight.path}/cancel", "").status() == 200
    }
    :land(units) => if not @flights.is_empty() {
      var flight = @flights.remove(0)
      flight.units = units else flight.units
      @shelve(flight.item, flight.units, flight.expires)
      form = json.object().put("cargo", flight.cargo())
      expect @manager.post("{flight.path}/land", form.finish()).status() == 200
    }
    :publish(meal, substitute, is_next_week) => @publish(meal, substitute, is_next_week)
    :withdraw(at) => if @seen.get(at) is some(offer) {
      reply = @manager.post("{offer.path}/withdraw", `{"reason":"a recall"}`)
      expect reply.status() == 200 or reply.text_at("error") == "offer_over"
    }
    :pass_days(days) => for _ in 0..days {
      is_flight_missed = @flights.any(flight => flight.due == @today)
      @trade()

      // With nothing unforeseen, time alone never cuts an offer.
      expect @read_flyers()
        .all(notice => is_flight_missed or notice.starts_with("We now expect more"))
    }
  }
}

// Checks that no offer has gone or changed without a notice, and returns the new notices.
fn Town.read_flyers(edit self) -> List<Text> {
  var now = List<Seen>(), new_notices = List<Text>()
  for week in @weeks {
    flyer = read<Flyer>(week)
    for offer in flyer.offers {
      path = "{week}/offers/{offer.id}"
      notices = read<History>("{path}/notices").notices
      now.push(Seen { path, days: offer.days, notice_count: notices.size })

      earlier = @seen.first_where(each => each.path == path) else continue
      new_notices.extend(notices[earlier.notice_count..].map(notice => notice.text))
      if offer.days != earlier.days {
        expect notices.size > earlier.notice_count and flyer.notices.has(notices[notices.size - 1])
      }

      past = date(@today)
      expect offer.days.filter(sale => sale.date < past)
        == earlier.days.filter(sale => sale.date < past)
    }
  }

  expect @seen.all(earlier => now.any(offer => offer.path == earlier.path))
  @seen = now
  new_notices
}

pub fn Town.take_step(edit self, step: Step) {
  @act(step)
  _ = @read_flyers()

  // The redraft is complete, so a write that changes nothing posts no notice.
  @enter_product(0)
  expect @read_flyers().is_empty()
}
