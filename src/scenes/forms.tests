// The bodies that the scenes send. They're written apart from the routes' own types, and a field
// that's none is left out.
import json { Json }
import server/scenarios

// Dates in these tests are days of March 2027.
pub fn march(day_of_month: Int) -> Text { "2027-03-{day_of_month.zero_pad(2)}" }

pub type Price = Decimal(2)

pub data Good is Json { sku: Text, units: Int }
pub data Deal is Json { title: Text, price: Price, goods: List<Good>, extra_demand: Int }

// A deal with one unit of each product.
pub fn deal(title: Str, skus: [Str], extra_demand: Int = 10) -> Deal {
  Deal { title, price: 9.50, goods: skus.map(sku => Good { sku, units: 1 }), extra_demand }
}

pub const flour = deal("Flour", ["flour"])
pub const rice = deal("Rice", ["rice"])
pub const curry = deal("Curry", ["rice"])
pub const pilaf = deal("Pilaf", ["rice"])

pub data Draft is Json {
  deal: Deal,
  substitute: Deal? = none,
  starts: Text? = none,
  ends: Text? = none,
  daily_limit: Int? = none,
}
