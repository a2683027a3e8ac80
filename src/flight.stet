// Freight flights and their cargo.
import json { Json }
import time { Date }
import server/store
import ./days { Day }
import ./product { Name, Sku }
import ./shelf { Lot, Units }

pub data CargoLine is Json { sku: Sku, units: Units, expires: Date? }
pub type Cargo = List<CargoLine> where it.size <= 2_000, "may have at most 2,000 lines"

pub type FlightStatus = expected | landed | canceled

// Once a flight has landed, `due` is the day that it did.
pub data Flight { name: Name, due: Day, cargo: Cargo, status: FlightStatus = :expected }

pub fn Flight.carries(self, sku: Str) -> Bool {
  claim result == any line in @cargo { line.sku == sku }

  @cargo.any(line => line.sku == sku)
}

pub data FlightIndexes { expected: store.Index<Int> }

pub FlightIndexes is store.Indexes<Text, Flight> {
  fn add_keys(edit self, _id: Text, flight: Flight) {
    if flight.status is :expected { @expected.add(flight.due) }
  }
}

// The units of a product on board that are fit to sell at some time from `first` through `last`.
pub spec fn cargo_supply(cargo: [CargoLine], due: Day, sku: Str, first: Day, last: Day) -> Int {
  cargo.sum(line => {
    if line.sku == sku and due < last and shelf.last_day(line.expires) >= first {
      line.units
    } else {
      0
    }
  })
}

// Nobody knows when in the day a plane will come, so its cargo is counted on from the next morning.
pub fn CargoLine.lot(self, landing_day: Day) -> Lot {
  claim result.ready == landing_day + 1 and result.units == @units
  claim result.expires == shelf.last_day(@expires)

  Lot(@units, landing_day + 1, @expires)
}
