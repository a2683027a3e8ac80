// Offers, as clerks draft them.
import json { Json }
import ./product { Name, Sku }

pub type Price = Decimal(2) where 0 <= it <= 1_000_000
pub type Deals = Int where 1 <= it <= 100_000
pub type UnitsInDeal = Int where 1 <= it <= 1_000
pub data Good is Json { sku: Sku, units: UnitsInDeal }
pub type Goods = List<Good> where 1 <= it.size <= 8, "must list 1 to 8 goods"

// What a shopper gets for one price: a single product, or several in a meal deal. `extra_demand` is
// how many deals should sell each day, on top of the goods' usual sales.
pub data Deal is Json { title: Name, price: Price, goods: Goods, extra_demand: Deals }

// A day of a flyer's week, from 0 for Monday to 6 for Sunday.
pub type Weekday = Int where 0 <= it < 7

// `substitute` may stand in on days that the deal loses after it's published.
pub data Draft { deal: Deal, substitute: Deal?, first: Weekday, last: Weekday, daily_limit: Deals? }
  where first <= last and (daily_limit else 0) < deal.extra_demand
