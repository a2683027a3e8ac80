// Keeps the till's lines for the day, and tells each product what they add up to.
part of state

pub fn State.product_line(self, sku: Str) -> Line { @product_lines.get((@today, sku)) else no_line }

pub fn State.offer_line(self, id: Str) -> Line { @offer_lines.get((@today, id)) else no_line }

fn State.reported(self, sku: Str, in_deals: DealUnits) -> Reported {
  Reported {
    own: @product_line(sku),
    in_deals: InDeals { sold: in_deals.sold.get(sku) else 0, rest: in_deals.rest.get(sku) else 0 },
  }
}

// Returns whether each product whose row or lines have changed has the total of today's lines.
fn State.agrees_with_till(self, before: State) -> Bool {
  in_deals = @deal_units()
  @products.all_changes(before.products, (sku, _, _) => @has_total(sku, in_deals))
    and @product_lines.all_changes(
      before.product_lines,
      ((day, sku), _, _) => day != @today or @has_total(sku, in_deals),
    )
    and (is_unchanged(@offer_lines, before.offer_lines)
      or in_deals.sold.all((sku, _) => @has_total(sku, in_deals)))
}

fn State.has_total(self, sku: Str, in_deals: DealUnits) -> Bool {
  @known_product(sku).total_reported() == @reported(sku, in_deals).total()
}

// Says that no product has gained or lost anything that was counted or landed.
spec fn State.has_lots_of(self, earlier: State) -> Bool {
  every sku: Text {
    @products.row(sku) == earlier.products.row(sku)
      or (@products.row(sku) is some(now)
        and earlier.products.row(sku) is some(was)
        and now.as_of == @today
        and now.lots == was.on(@today).lots)
  }
}

fn replace_lines(edit lines: store.Table<(Day, Text), Line>, today: Day, sent: Map<Text, Line>) {
  // A line replaces the earlier one, and those that are left out stay as they were.
  claim every name: Text {
    lines.row((today, name)) == (sent.get(name) else (old lines).row((today, name)))
  }

  _ = lines.remove_range(:before(today))
  for name, line in sent { lines.put((today, name), line) }
}

// Replaces these lines of today's, by SKU and by id. Each product is told once, after they're all
// in, since a fall and then a rise would take stock from a count that the same total wouldn't.
pub fn State.take_report(edit self, products: Map<Text, Line>, offers: Map<Text, Line>) {
  claim @has_lots_of(old self)

  replace_lines(edit @product_lines, @today, products)
  replace_lines(edit @offer_lines, @today, offers)

  in_deals = @deal_units()
  for sku in Set.of(products.keys() + in_deals.sold.keys()) {
    var product = @known_product(sku)
    reported = @reported(sku, in_deals)
    if product.reported == reported { continue }
    product.take_report(reported)
    @products.put(sku, product)
  }
}

// Call this once a clock that has gone back has opened its day again. If that day's lines are still
// kept, their sales have come off, though the products that have been through later days don't
// know.
pub fn State.recall_sales(edit self) {
  for key in @product_lines.all().from(@today + 1).keys() { @product_lines.remove(key) }
  for key in @offer_lines.all().from(@today + 1).keys() { @offer_lines.remove(key) }

  has_lines = @product_lines.count_under(@today) + @offer_lines.count_under(@today) > 0
  in_deals = @deal_units()
  for sku in @products.keys_in(:all) {
    stored = @products.get(sku) else continue
    was_told = stored.as_of == @today and stored.reported is not none
    is_in_lines = @product_lines.has((@today, sku)) or (has_lines and in_deals.sold.has(sku))
    if not was_told and not is_in_lines { continue }

    var product = stored.on(@today)
    product.recall_report(@reported(sku, in_deals))
    @products.put(sku, product)
  }
}
