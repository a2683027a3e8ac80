// How offers read to a shopper.
import json { Json }
import time { Date }
import ./days { date_of }
import ./offer { Price, Schedule, Slot, Terms }

// `daily_limit` is how many deals the store will sell that day.
pub data SaleDay is Json { date: Date, title: Text, price: Price, daily_limit: Int? }

// Stock that's set aside for all of the estimated demand needs no limit.
fn daily_limit(terms: Terms, slot: Slot) -> Int? {
  if slot.deals() < (try terms.on_sale(slot)).extra_demand { slot.deals() } else { none }
}

pub fn sale_days(terms: Terms, schedule: Schedule) -> List<SaleDay> {
  var days = List<SaleDay>()
  for at, slot in schedule {
    deal = terms.on_sale(slot) else continue
    days.push(SaleDay {
      date: date_of(terms.monday + at),
      title: deal.title,
      price: deal.price,
      daily_limit: daily_limit(terms, slot),
    })
  }

  days
}
