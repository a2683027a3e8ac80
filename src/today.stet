// Today's shelf: what today's offers take from it, and whether each can go on selling.
part of state

fn State.this_weeks_offers(self) -> List<OfferRow> {
  claim every (key, offer) in result { @offers.row(key) == offer }
  claim every key: (Day, Text) {
    if @offers.row(key) is not none and key.0 == @today - days_since_monday(@today) {
      any (listed, _) in result { listed == key }
    }
  }

  @offers.all().under(monday_of(@today)).to_list()
}

// Returns the ids of the offers that today opened with on sale.
pub fn State.opened_offers(self) -> Set<Text> {
  opened = @this_weeks_offers().filter(((_, offer)) => offer.opening_slot(@today) is not :off)
  Set.of(opened.map((((_, id), _)) => id))
}

// Adds the goods in this many deals to a tally by SKU.
fn add_deals(edit units: Map<Text, Int>, deal: Deal, count: Size) {
  claim every sku: Text {
    (units.get(sku) else 0) == ((old units).get(sku) else 0) + count * deal.units_of(sku)
  }

  for at, good in deal.goods {
    invariant every sku: Text {
      (units.get(sku) else 0)
        == ((old units).get(sku) else 0)
          + count * deal.goods[..at].sum(each => if each.sku == sku { each.units } else { 0 })
    }

    units.get_or_insert(good.sku, 0) += count * good.units
  }
}

// The units in the deals that today opened with, by SKU, even if they've since been stopped: those
// that have sold, and those that have still to.
data DealUnits { sold: Map<Text, Int> = Map(), rest: Map<Text, Int> = Map() }

// The units of a product in the deals that were reported of these offers.
spec fn State.sold_in(self, offers: [OfferRow], sku: Str) -> Int {
  offers.sum((((_, id), offer)) => {
    if offer.terms.on_sale(offer.opening_slot(@today)) is some(deal) {
      @offer_line(id).total * deal.units_of(sku)
    } else {
      0
    }
  })
}

fn State.deal_units(self) -> DealUnits {
  claim every sku: Text {
    (result.sold.get(sku) else 0) == @sold_in(@this_weeks_offers(), sku)
  }

  var units = DealUnits {}
  offers = @this_weeks_offers()
  for done, ((_, id), offer) in offers {
    invariant every sku: Text {
      (units.sold.get(sku) else 0) == @sold_in(offers[..done], sku)
    }

    (slot, line) = (offer.opening_slot(@today), @offer_line(id))
    deal = offer.terms.on_sale(slot) else continue
    add_deals(edit units.sold, deal, line.total)
    add_deals(edit units.rest, deal, line.rest(slot.deals()))
  }

  units
}

// The units of a product that these offers promise for today, and that the till has yet to report.
spec fn State.still_promised(self, offers: [OfferRow], sku: Str) -> Int {
  offers.sum((((_, id), offer)) => {
    slot = offer.slot_on(@today)
    if offer.terms.on_sale(slot) is some(deal) {
      @offer_line(id).left_of(slot.deals()) * deal.units_of(sku)
    } else {
      0
    }
  })
}

// The units in the deals that the flyer now has for today, by SKU: all that it promises, and those
// that have still to sell.
data UnitsOnSale { promised: Map<Text, Int> = Map(), rest: Map<Text, Int> = Map() }

fn State.units_on_sale(self) -> UnitsOnSale {
  claim every sku: Text {
    (result.promised.get(sku) else 0) == promised(@listed_offers(), sku, @today)
  }

  claim every sku: Text {
    (result.rest.get(sku) else 0) == @still_promised(@listed_offers(), sku)
  }

  var units = UnitsOnSale {}
  offers = @listed_offers()
  for done, ((_, id), offer) in offers {
    invariant every sku: Text {
      (units.promised.get(sku) else 0) == promised(offers[..done], sku, @today)
    }

    invariant every sku: Text {
      (units.rest.get(sku) else 0) == @still_promised(offers[..done], sku)
    }

    slot = offer.slot_on(@today)
    deal = offer.terms.on_sale(slot) else continue
    add_deals(edit units.promised, deal, slot.deals())
    add_deals(edit units.rest, deal, @offer_line(id).rest(slot.deals()))
  }

  units
}

// Says that while an offer is still selling a product, the shelf has the rest of the day's sales of
// that and the reserve, in date and unsold.
spec fn State.stocks_rest_of_day(self, id: Str, offer: Offer) -> Bool {
  deal = offer.terms.on_sale(offer.slot_on(@today)) else return true
  @offer_line(id).is_final or every good in deal.goods {
    @product(good.sku) is some(product)
      and (product.is_counted_after_closing
        or product.still_wanted() + product.reserve <= product.on_shelf())
  }
}

// Returns whether the store lacks the goods for what the offer may still sell today. Its selling is
// over once its own line is final, and a product's is once that has been counted at closing.
pub fn State.is_short_today(self, id: Str, offer: Offer) -> Bool {
  claim result == (not @stocks_rest_of_day(id, offer))

  deal = offer.terms.on_sale(offer.slot_on(@today)) else return false
  not @offer_line(id).is_final and deal.goods.any(good => {
    product = @known_product(good.sku)
    not product.is_counted_after_closing and not product.holds_rest_and_reserve()
  })
}

// Returns whether the offer has no limit today and may still sell, but today's shelf can't make up
// one more deal.
pub fn State.has_run_out(self, id: Str, offer: Offer) -> Bool {
  claim result
    == (offer.terms.on_sale(offer.slot_on(@today)) is some(deal)
      and offer.slot_on(@today).deals() >= deal.extra_demand
      and not @offer_line(id).is_final
      and any good in deal.goods {
        @product(good.sku) is some(product)
          and not product.is_counted_after_closing
          and product.on_shelf() < deal.units_of(good.sku)
      })

  slot = offer.slot_on(@today)
  deal = offer.terms.on_sale(slot) else return false
  if slot.deals() < deal.extra_demand or @offer_line(id).is_final { return false }

  one_deal = slot.limited_to(1)
  deal.goods.any(good => @known_product(good.sku).is_out_of(offer.terms.units(one_deal, good.sku)))
}

// Returns the ids of the offers whose deals have reached today's limit, in order. That's all that
// shoppers may learn of the lines.
pub fn State.sold_out(self) -> List<Text> {
  claim every id: Text {
    result.has(id) == any ((_, listed), offer) in @this_weeks_offers() {
      listed == id and offer.terms.is_sold_out(offer.slot_on(@today), @offer_line(id).total)
    }
  }

  var ids = List<Text>()
  for ((_, id), offer) in @this_weeks_offers() {
    if offer.terms.is_sold_out(offer.slot_on(@today), @offer_line(id).total) { ids.push(id) }
  }

  ids
}

fn State.covers_today(self) -> Bool {
  // What today's offers promise is counted as sold, less what the till has accounted for, so no
  // later offer gets it.
  claim if result {
    every sku: Text {
      if promised(@listed_offers(), sku, @today) > 0 {
        @product(sku) is some(product)
          and product.on_offer >= promised(@listed_offers(), sku, @today)
          and product.rest_on_offer() >= @still_promised(@listed_offers(), sku)
      }
    }
  }

  claim if result {
    every ((_, id), offer) in @listed_offers() { @stocks_rest_of_day(id, offer) }
  }

  on_sale = @units_on_sale()
  are_set_aside = on_sale.promised.all((sku, units) => {
    product = @known_product(sku)
    product.on_offer >= units and product.rest_on_offer() >= (on_sale.rest.get(sku) else 0)
  })

  are_set_aside and not @listed_offers().any((((_, id), offer)) => @is_short_today(id, offer))
}
