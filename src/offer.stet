// Offers, and what they put on sale on each day of their week.
import json { Json }
import server/store
import ./days { Day }
import ./product { Name, Sku }

pub type Price = Decimal(2) where 0 <= it <= 1_000_000
pub type Deals = Int where 1 <= it <= 100_000
pub type UnitsInDeal = Int where 1 <= it <= 1_000
pub data Good is Json { sku: Sku, units: UnitsInDeal }
pub type Goods = List<Good> where 1 <= it.size <= 8, "must list 1 to 8 goods"

// What a shopper gets for one price: a single product, or several in a meal deal. `extra_demand` is
// how many deals should sell each day, on top of the goods' usual sales.
pub data Deal is Json { title: Name, price: Price, goods: Goods, extra_demand: Deals }

// A day of a flyer's week, from 0 for Monday to 6 for Sunday. A variable that holds one is called
// `weekday`, since `day` is a date and `at` is a place in a list.
pub type Weekday = Int where 0 <= it < 7

// `substitute` may stand in on days that the deal loses after it's published.
pub data Draft { deal: Deal, substitute: Deal?, first: Weekday, last: Weekday, daily_limit: Deals? }
  where first <= last and (daily_limit else 0) < deal.extra_demand

// What an offer has on sale on one day, and how many deals stock is set aside for.
pub type Slot = off | deal(Deals) | substitute(Deals)
pub type Schedule = [Slot; 7]

pub const no_days: Schedule = [:off; 7]

pub spec fn has_no_substitute(schedule: Schedule) -> Bool {
  every weekday in 0..7 { schedule[weekday] is not :substitute(_) }
}

pub fn Slot.deals(self) -> Size {
  match self {
    :off => 0
    :deal(deals) | :substitute(deals) => deals
  }
}

pub fn Slot.limited_to(self, limit: Deals) -> Slot {
  match self {
    :off => :off
    :deal(deals) => :deal(min(deals, limit))
    :substitute(deals) => :substitute(min(deals, limit))
  }
}

// Returns whether a shopper would be as glad of this as of `other`.
pub table is_as_good(slot: Slot, other: Slot) -> Bool {
  _              | :off           => true
  :deal(a)       | :deal(b)       => a >= b
  :deal(_)       | :substitute(_) => true
  :substitute(a) | :substitute(b) => a >= b
  _              | _              => false
}

pub fn Draft.schedule(self) -> Schedule {
  var schedule = no_days
  for weekday in @first..=@last {
    schedule[weekday] = :deal(@daily_limit else @deal.extra_demand)
  }

  schedule
}

// What a schedule's days and slots stand for.
pub data Terms { monday: Day, deal: Deal, substitute: Deal? }

pub fn Draft.terms(self, monday: Day) -> Terms {
  Terms { monday, deal: @deal, substitute: @substitute }
}

pub fn Terms.on_sale(self, slot: Slot) -> read Deal? {
  claim every sku: Text {
    @promised_by(slot, sku)
      == if result is some(deal) { slot.deals() * deal.units_of(sku) } else { 0 }
  }

  match slot {
    :off => none
    :deal(_) => @deal
    :substitute(_) => @substitute
  }
}

// The lowest limit to which a slot is cut while there's any day that fits: half of the demand,
// rounded up, or the slot's own limit if that's lower.
pub fn Terms.least_of(self, slot: Slot) -> Size {
  deal = @on_sale(slot) else return 0
  min(slot.deals(), deal.extra_demand.ceil_div(2))
}

pub spec fn Deal.units_of(self, sku: Str) -> Int {
  claim result >= 0

  @goods.sum(good => if good.sku == sku { good.units } else { 0 })
}

// The units of one product that shoppers are promised by a slot.
pub spec fn Terms.promised_by(self, slot: Slot, sku: Str) -> Int {
  claim result >= 0

  match slot {
    :off => 0
    :deal(deals) => deals * @deal.units_of(sku)
    :substitute(deals) => if @substitute is some(other) { deals * other.units_of(sku) } else { 0 }
  }
}

// The same for any day, in or out of the offer's week.
pub spec fn Terms.promised_on(self, schedule: Schedule, sku: Str, day: Day) -> Int {
  claim result >= 0

  if @monday <= day < @monday + 7 { @promised_by(schedule[day - @monday], sku) } else { 0 }
}

pub spec fn Terms.uses(self, sku: Str) -> Bool {
  @deal.units_of(sku) > 0 or (@substitute is some(other) and other.units_of(sku) > 0)
}

// The products in the deal or its substitute, each listed once.
pub fn Terms.skus(self) -> List<Text> {
  claim every sku: Text { result.has(sku) == @uses(sku) }
  claim every later in 0..result.size {
    every at in 0..later { result[at] != result[later] }
  }

  var skus = List<Text>()
  for good in @deal.goods { skus.push_unique(good.sku) }
  if @substitute is some(substitute) {
    for good in substitute.goods { skus.push_unique(good.sku) }
  }

  skus
}

// The units of one product that a slot takes.
pub fn Terms.units(self, slot: Slot, sku: Str) -> Size {
  claim result == @promised_by(slot, sku)

  deal = @on_sale(slot) else return 0
  slot.deals() * deal.goods.sum(good => if good.sku == sku { good.units } else { 0 })
}

// `substitute` is none for an offer that has no substitute.
pub data Prices { deal: Price, substitute: Price? }

pub fn Terms.prices(self) -> Prices { Prices { deal: @deal.price, substitute: @substitute?.price } }

pub fn Prices.for_slot(self, slot: Slot) -> Price? {
  match slot {
    :off => none
    :deal(_) => @deal
    :substitute(_) => @substitute
  }
}

// The price of what's on sale on each day of a schedule, if it isn't the one that was published.
pub type Corrections = [Price?; 7]

pub const no_corrections: Corrections = [none; 7]

// All that shoppers are told of what's on sale on one day.
pub data Sale { title: Text, price: Price, daily_limit: Int? }

// Stock that's set aside for all of the estimated demand needs no limit.
fn Terms.sale(self, slot: Slot) -> Sale? {
  // Shoppers are never promised more deals than stock is set aside for.
  claim if result is some(sale) {
    @on_sale(slot) is some(deal)
      and sale.title == deal.title
      and sale.price == deal.price
      and (sale.daily_limit else deal.extra_demand) <= slot.deals()
  }

  deal = try @on_sale(slot)
  daily_limit: Int? = if slot.deals() < deal.extra_demand { slot.deals() } else { none }
  Sale { title: deal.title, price: deal.price, daily_limit }
}

// Returns whether the slot has a limit, and this many deals reach it.
pub fn Terms.is_sold_out(self, slot: Slot, deals: Int) -> Bool {
  claim result
    == (@on_sale(slot) is some(deal) and slot.deals() < deal.extra_demand and deals >= slot.deals())

  @sale(slot)?.daily_limit is some(limit) and deals >= limit
}

// What shoppers pay for whatever a slot has on sale.
pub spec fn Terms.price_of(self, slot: Slot, correction: Price?) -> Price? {
  if @on_sale(slot) is some(deal) { correction else deal.price } else { none }
}

// One for each day, from Monday.
pub fn Terms.sales(self, schedule: Schedule, corrections: Corrections) -> List<Sale?> {
  claim result.size == 7 and every weekday in 0..7 {
    result[weekday]?.price == @price_of(schedule[weekday], corrections[weekday])
  }

  List.filled_by(7, weekday => {
    @sale(schedule[weekday])
      .map(sale => Sale { ..sale, price: corrections[weekday] else sale.price })
  })
}

pub type Reason = Text where not it.is_blank() and it.size <= 500, "must be 1 to 500 bytes of text"

pub type Cause =
  | flight_delayed
  | flight_canceled
  | delivery_changed
  | low_stock
  | more_stock
  | withdrawn(Reason)
  | clock_put_right
  | price_corrected

// Tells shoppers that an offer now runs by `schedule`, and at what prices.
pub data Notice {
  posted: Day,
  cause: Cause,
  schedule: Schedule,
  corrections: Corrections = no_corrections,
}

// An offer that the manager has published. Its days have no schedule or prices but the published
// ones and those in its notices, so there's no way to change them without posting one.
pub type Offer {
  pub readonly terms: Terms,  // as published
  pub readonly published: Schedule,
  pub readonly notices: List<Notice> = [],  // oldest first
  corrected_prices: Prices? = none,
}
  claim if @corrected_prices is some(prices) {
    (prices.substitute is none) == (@terms.substitute is none)
  }

pub Offer is store.Row, Equal

pub fn Offer.new(terms: Terms, published: Schedule) -> Offer { Offer { terms, published } }

pub fn Offer.schedule(self) -> Schedule { @notices.last()?.schedule else @published }

pub fn Offer.corrections(self) -> Corrections { @notices.last()?.corrections else no_corrections }

// The latest that the manager has set.
pub fn Offer.prices(self) -> Prices { @corrected_prices else @terms.prices() }

fn Offer.correction_for(self, slot: Slot) -> Price? {
  price = @prices().for_slot(slot)
  if price == @terms.prices().for_slot(slot) { none } else { price }
}

// Returns whether the days from `first` on have the latest prices.
pub fn Offer.has_prices_from(self, first: Day) -> Bool {
  claim result == every weekday in 0..7 {
    @terms.monday + weekday < first
      or @corrections()[weekday] == @correction_for(@schedule()[weekday])
  }

  claim if result {
    every weekday in 0..7 {
      @terms.monday + weekday < first
        or @terms.price_of(@schedule()[weekday], @corrections()[weekday])
          == @prices().for_slot(@schedule()[weekday])
    }
  }

  (schedule, corrections) = (@schedule(), @corrections())
  every weekday in 0..7 {
    @terms.monday + weekday < first or corrections[weekday] == @correction_for(schedule[weekday])
  }
}

// Adds a notice, in which the days from `posted` on have the latest prices.
fn Offer.post(edit self, schedule: Schedule, cause: Cause, posted: Day) {
  var corrections = @corrections()
  for weekday in 0..7 {
    if @terms.monday + weekday >= posted {
      corrections[weekday] = @correction_for(schedule[weekday])
    }
  }

  @notices.push(Notice { posted, cause, schedule, corrections })
}

// Returns the schedule with the days from `first` on taken from `later`.
pub fn Offer.changed_from(self, first: Day, later: Schedule) -> Schedule {
  claim every weekday in 0..7 {
    result[weekday]
      == if @terms.monday + weekday < first { @schedule()[weekday] } else { later[weekday] }
  }

  var schedule = @schedule()
  for weekday in 0..7 {
    if @terms.monday + weekday >= first { schedule[weekday] = later[weekday] }
  }

  schedule
}

// Runs by `wanted` from the day `posted` on, with a notice if that changes anything.
pub fn Offer.revise(edit self, wanted: Schedule, cause: Cause, posted: Day) {
  // Nothing goes on sale beyond what the manager published.
  require every weekday in 0..7 { is_as_good(@published[weekday], wanted[weekday]) }
  claim @schedule() == (old self).changed_from(posted, wanted) and @follows(old self, posted)
  claim every earlier: Offer {
    if (old self).follows(earlier, posted) { @follows(earlier, posted) }
  }

  (current, schedule) = (@schedule(), @changed_from(posted, wanted))
  if schedule == current { return }
  is_good_news = every weekday in 0..7 { is_as_good(schedule[weekday], current[weekday]) }
  @post(schedule, if is_good_news { :more_stock } else { cause }, posted)
}

// Sells at these prices from today on. There's no notice if all that changes is the price of a
// substitute that has no day from today on, since shoppers mustn't learn of one that's unused.
pub fn Offer.correct_prices(edit self, prices: Prices, today: Day) {
  require (prices.substitute is none) == (@terms.substitute is none)
  claim @prices() == prices and @schedule() == (old self).schedule()
  claim @terms == old @terms
  claim if @follows(old self, today) returns does_follow { does_follow }
  claim every earlier: Offer {
    if (old self).follows(earlier, today) { @follows(earlier, today) }
  }

  claim if (old self).has_prices_from(today) { @has_prices_from(today) }
  claim if prices == (old self).prices() { self == old self }

  // There's a notice just if the offer's own price changes, or that of a day from today on.
  claim (@notices != old @notices)
    == (prices.deal != (old self).prices().deal or any weekday in 0..7 {
      @terms.monday + weekday >= today
        and prices.for_slot(@schedule()[weekday])
          != (old self).prices().for_slot(@schedule()[weekday])
    })

  (earlier, schedule) = (@prices(), @schedule())
  if prices == earlier { return }
  @corrected_prices = prices
  has_substitute = any weekday in 0..7 {
    @terms.monday + weekday >= today and schedule[weekday] is :substitute(_)
  }

  if prices.deal != earlier.deal or has_substitute { @post(schedule, :price_corrected, today) }
}

// Gives the latest prices to any days that had passed, until the clock went back to `today`.
pub fn Offer.reopen(edit self, today: Day) {
  claim if @has_prices_from(today) returns has_prices { has_prices }
  claim if @follows(old self, today) returns does_follow { does_follow }
  claim every earlier: Offer {
    if (old self).follows(earlier, today) { @follows(earlier, today) }
  }

  if not @has_prices_from(today) { @post(@schedule(), :clock_put_right, today) }
}

// Ends the offer for good, from today on.
pub fn Offer.withdraw(edit self, reason: Reason, today: Day) {
  claim every weekday in 0..7 {
    @terms.monday + weekday < today or @schedule()[weekday] is :off
  }

  claim @is_withdrawn() and @follows(old self, today)
  claim every earlier: Offer {
    if (old self).follows(earlier, today) { @follows(earlier, today) }
  }

  @post(@changed_from(today, no_days), :withdrawn(reason), today)
}

pub fn Offer.is_withdrawn(self) -> Bool { @notices.any(notice => notice.cause is :withdrawn(_)) }

pub fn Offer.times_withdrawn(self) -> Int {
  @notices.count(notice => notice.cause is :withdrawn(_))
}

pub fn Offer.is_over(self, today: Day) -> Bool {
  @is_withdrawn() or every weekday in 0..7 {
    @published[weekday] is :off or @terms.monday + weekday < today
  }
}

pub fn Offer.slot_on(self, day: Day) -> Slot { @schedule().get(day - @terms.monday) else :off }

// What the offer had on sale when `day` opened. After that it can only be stopped, by a short shelf
// or by the manager. The overnight redraft's notices have the same date, but other causes.
pub fn Offer.opening_slot(self, day: Day) -> Slot {
  claim @slot_on(day) is :off or result == @slot_on(day)

  weekday = Weekday.of(day - @terms.monday) else return :off
  var slot = @published[weekday], opening = @published[weekday]
  for notice in @notices {
    invariant slot is :off or opening == slot

    if notice.schedule[weekday] == slot { continue }
    slot = notice.schedule[weekday]
    is_stop = slot is :off and notice.posted == day and notice.cause is :low_stock | :withdrawn(_)
    if not is_stop { opening = slot }
  }

  opening
}

// Returns whether a day has opened with the offer on sale, even if it was then stopped.
pub fn Offer.has_started(self, today: Day) -> Bool {
  any weekday in 0..7 {
    @terms.monday + weekday <= today and @opening_slot(@terms.monday + weekday) is not :off
  }
}

// Returns whether this is `earlier` with all of its notices, and a new one if its days or its own
// price have changed, and whether the days before `today` are as they were.
pub fn Offer.follows(self, earlier: Offer, today: Day) -> Bool {
  @terms == earlier.terms
    and @published == earlier.published
    and @notices.first_items(earlier.notices.size) == earlier.notices
    and (@notices.size > earlier.notices.size
      or (@schedule() == earlier.schedule() and @prices().deal == earlier.prices().deal))
    and every weekday in 0..7 {
      @terms.monday + weekday >= today
        or (@schedule()[weekday] == earlier.schedule()[weekday]
          and @corrections()[weekday] == earlier.corrections()[weekday])
    }
}
