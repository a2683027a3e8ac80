// Keeps the till's lines for the day, and tells each product what they add up to.
part of state

pub fn State.product_line(self, sku: Str) -> Line { @product_lines.get((@today, sku)) else no_line }

pub fn State.offer_line(self, id: Str) -> Line { @offer_lines.get((@today, id)) else no_line }

fn State.this_weeks_offers(self) -> List<OfferRow> {
  claim every (key, offer) in result { @offers.row(key) == offer }
  claim every key: (Day, Text) {
    if @offers.row(key) is not none and key.0 == @today - days_since_monday(@today) {
      any (listed, _) in result { listed == key }
    }
  }

  @offers.all().under(monday_of(@today)).to_list()
}

// Returns the ids of the offers that today opened with on sale.
pub fn State.opened_offers(self) -> Set<Text> {
  opened = @this_weeks_offers().filter(((_, offer)) => offer.opening_slot(@today) is not :off)
  Set.of(opened.map((((_, id), _)) => id))
}

// Adds the goods in this many deals to a tally by SKU.
fn add_deals(edit units: Map<Text, Int>, deal: Deal, count: Size) {
  claim every sku: Text {
    (units.get(sku) else 0) == ((old units).get(sku) else 0) + count * deal.units_of(sku)
  }

  for at, good in deal.goods {
    invariant every sku: Text {
      (units.get(sku) else 0)
        == ((old units).get(sku) else 0)
          + count * deal.goods[..at].sum(each => if each.sku == sku { each.units } else { 0 })
    }

    units.get_or_insert(good.sku, 0) += count * good.units
  }
}

// The units in today's deals, by SKU: those that have sold, and those that have still to.
data DealUnits { sold: Map<Text, Int> = Map(), rest: Map<Text, Int> = Map() }

// The units of a product in the deals that were reported of these offers.
spec fn State.sold_in(self, offers: [OfferRow], sku: Str) -> Int {
  offers.sum((((_, id), offer)) => {
    if offer.terms.on_sale(offer.opening_slot(@today)) is some(deal) {
      @offer_line(id).total * deal.units_of(sku)
    } else {
      0
    }
  })
}

fn State.deal_units(self) -> DealUnits {
  claim every sku: Text {
    (result.sold.get(sku) else 0) == @sold_in(@this_weeks_offers(), sku)
  }

  var units = DealUnits {}
  offers = @this_weeks_offers()
  for done, ((_, id), offer) in offers {
    invariant every sku: Text {
      (units.sold.get(sku) else 0) == @sold_in(offers[..done], sku)
    }

    (slot, line) = (offer.opening_slot(@today), @offer_line(id))
    deal = offer.terms.on_sale(slot) else continue
    add_deals(edit units.sold, deal, line.total)
    add_deals(edit units.rest, deal, line.rest(slot.deals()))
  }

  units
}

fn State.reported(self, sku: Str, in_deals: DealUnits) -> Reported {
  Reported {
    own: @product_line(sku),
    in_deals: InDeals { sold: in_deals.sold.get(sku) else 0, rest: in_deals.rest.get(sku) else 0 },
  }
}

// Returns the ids of the offers whose deals have reached today's limit, in order. That's all that
// shoppers may learn of the lines.
pub fn State.sold_out(self) -> List<Text> {
  claim every id: Text {
    result.has(id) == any ((_, listed), offer) in @this_weeks_offers() {
      listed == id and offer.terms.is_sold_out(offer.slot_on(@today), @offer_line(id).total)
    }
  }

  var ids = List<Text>()
  for ((_, id), offer) in @this_weeks_offers() {
    if offer.terms.is_sold_out(offer.slot_on(@today), @offer_line(id).total) { ids.push(id) }
  }

  ids
}

// Returns whether each product whose row or lines have changed has the total of today's lines.
fn State.agrees_with_till(self, before: State) -> Bool {
  in_deals = @deal_units()
  @products.all_changes(before.products, (sku, _, _) => @has_total(sku, in_deals))
    and @product_lines.all_changes(
      before.product_lines,
      ((day, sku), _, _) => day != @today or @has_total(sku, in_deals),
    )
    and (is_unchanged(@offer_lines, before.offer_lines)
      or in_deals.sold.all((sku, _) => @has_total(sku, in_deals)))
}

fn State.has_total(self, sku: Str, in_deals: DealUnits) -> Bool {
  @known_product(sku).total_reported() == @reported(sku, in_deals).total()
}

// Says that no product has gained or lost anything that was counted or landed.
spec fn State.has_lots_of(self, earlier: State) -> Bool {
  every sku: Text {
    @products.row(sku) == earlier.products.row(sku)
      or (@products.row(sku) is some(now)
        and earlier.products.row(sku) is some(was)
        and now.as_of == @today
        and now.lots == was.on(@today).lots)
  }
}

fn replace_lines(edit lines: store.Table<(Day, Text), Line>, today: Day, sent: Map<Text, Line>) {
  // A line replaces the earlier one, and those that are left out stay as they were.
  claim every name: Text {
    lines.row((today, name)) == (sent.get(name) else (old lines).row((today, name)))
  }

  _ = lines.remove_range(:before(today))
  for name, line in sent { lines.put((today, name), line) }
}

// Replaces these lines of today's, by SKU and by id. Each product is told once, after they're all
// in, since a fall and then a rise would take stock from a count that the same total wouldn't.
pub fn State.take_report(edit self, products: Map<Text, Line>, offers: Map<Text, Line>) {
  claim @has_lots_of(old self)

  replace_lines(edit @product_lines, @today, products)
  replace_lines(edit @offer_lines, @today, offers)

  in_deals = @deal_units()
  for sku in Set.of(products.keys() + in_deals.sold.keys()) {
    var product = @known_product(sku)
    reported = @reported(sku, in_deals)
    if product.reported == reported { continue }
    product.take_report(reported)
    @products.put(sku, product)
  }
}

// Call this once a clock that has gone back has opened its day again. If that day's lines are still
// kept, their sales have come off, though the products that have been through later days don't
// know.
pub fn State.recall_sales(edit self) {
  for key in @product_lines.all().from(@today + 1).keys() { @product_lines.remove(key) }
  for key in @offer_lines.all().from(@today + 1).keys() { @offer_lines.remove(key) }

  has_lines = @product_lines.count_under(@today) + @offer_lines.count_under(@today) > 0
  in_deals = @deal_units()
  for sku in @products.keys_in(:all) {
    stored = @products.get(sku) else continue
    was_told = stored.as_of == @today and stored.reported is not none
    is_in_lines = @product_lines.has((@today, sku)) or (has_lines and in_deals.sold.has(sku))
    if not was_told and not is_in_lines { continue }

    var product = stored.on(@today)
    product.recall_report(@reported(sku, in_deals))
    @products.put(sku, product)
  }
}
