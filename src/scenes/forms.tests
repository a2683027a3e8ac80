// The bodies that the scenes send. They're written apart from the routes' own types, and a field
// that's none is left out.
import json { Json }

// Dates in these tests are days of March 2027.
pub fn march(day_of_month: Int) -> Text { "2027-03-{day_of_month.zero_pad(2)}" }

pub type Price = Decimal(2)

pub data Good is Json { sku: Text, units: Int }
pub data Deal is Json { title: Text, price: Price, goods: List<Good>, extra_demand: Int }

// A deal with one unit of each product.
pub fn deal(title: Str, skus: [Str], extra_demand: Int = 10) -> Deal {
  Deal { title, price: 9.50, goods: skus.map(sku => Good { sku, units: 1 }), extra_demand }
}

pub const flour = deal("Flour", ["flour"])
pub const rice = deal("Rice", ["rice"])
pub const curry = deal("Curry", ["rice"])
pub const pilaf = deal("Pilaf", ["rice"])

pub data Draft is Json {
  deal: Deal,
  substitute: Deal? = none,
  starts: Text? = none,
  ends: Text? = none,
  daily_limit: Int? = none,
}

pub data Lot is Json { units: Int }
pub data Count is Json { lots: List<Lot>, after_closing: Bool?, without_cargo: Bool? }
pub data Amendment is Json { due: Text, cargo: List<CargoLine>? }
pub data CargoLine is Json { sku: Text, units: Int }

pub fn cargo_of(sku: Str, units: Int) -> List<CargoLine> { [CargoLine { sku, units }] }

pub fn flight_form(due: Int, cargo: List<CargoLine>, name: Text = "Freighter") -> Text {
  json.object().put("name", name).put("due", march(due)).put("cargo", cargo).finish()
}

pub fn landing_form(cargo: List<CargoLine>) -> Text { json.object().put("cargo", cargo).finish() }

pub data UnitsSold is Json { sku: Text, units: Int }
pub data DealsSold is Json { id: Text, deals: Int }

pub data Report is Json {
  date: Text,
  final: Bool? = none,
  products: List<UnitsSold>? = none,
  offers: List<DealsSold>? = none,
}
