// Keeps the till's lines for the day, and tells each product what they add up to.
part of state

pub fn State.product_line(self, sku: Str) -> Line { @product_lines.get((@today, sku)) else no_line }

pub fn State.offer_line(self, id: Str) -> Line { @offer_lines.get((@today, id)) else no_line }

// Returns the offers that today opened with on sale, by id.
pub fn State.opened_offers(self) -> Map<Text, Offer> {
  var opened = Map<Text, Offer>()
  for ((_, id), offer) in @offers.all().under(monday_of(@today)).to_list() {
    if offer.opening_slot(@today) is not :off { opened[id] = offer }
  }

  opened
}

// Returns the units in the deals of those offers, by SKU.
fn State.in_deals(self, opened: Map<Text, Offer>) -> Map<Text, InDeals> {
  var units = Map<Text, InDeals>()
  for id, offer in opened {
    (slot, line) = (offer.opening_slot(@today), @offer_line(id))
    deal = offer.terms.on_sale(slot) else continue
    for good in deal.goods {
      edit of_good = units.get_or_insert(good.sku, InDeals {})
      of_good.sold += line.total * good.units
      of_good.rest += line.rest(slot.deals()) * good.units
    }
  }

  units
}

fn State.reported(self, sku: Str, in_deals: Map<Text, InDeals>) -> Reported {
  Reported { own: @product_line(sku), in_deals: in_deals.get(sku) else InDeals {} }
}

// Returns the ids of the offers whose deals have reached today's limit, in order. That's all that
// shoppers may learn of the lines.
pub fn State.sold_out(self) -> List<Text> {
  var ids = List<Text>()
  for ((_, id), line) in @offer_lines.all().under(@today).to_list() {
    offer = @offers.get((monday_of(@today), id)) else panic("no offer is ever removed")
    if offer.terms.is_sold_out(offer.slot_on(@today), line.total) { ids.push(id) }
  }

  ids
}

// Replaces these lines of today's, by SKU and by id. Each product is told once, after they're all
// in, since a fall and then a rise would take stock from a count that the same total wouldn't.
pub fn State.take_report(edit self, products: Map<Text, Line>, offers: Map<Text, Line>) {
  _ = @product_lines.remove_range(:before(@today))
  _ = @offer_lines.remove_range(:before(@today))
  for sku, line in products { @product_lines.put((@today, sku), line) }
  for id, line in offers { @offer_lines.put((@today, id), line) }

  in_deals = @in_deals(@opened_offers())
  for sku in Set.of(products.keys() + in_deals.keys()) {
    var product = @known_product(sku)
    reported = @reported(sku, in_deals)
    if product.reported == reported { continue }
    product.take_report(reported)
    @products.put(sku, product)
  }
}
