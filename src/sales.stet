// What the till has said of one day's sales.

pub type Total = Int where 0 <= it <= 1_000_000

// The day's total so far, of a product's units outside offers, or of an offer's deals.
pub data Line { total: Total, is_final: Bool }

// What the books go by until the till says otherwise.
pub const no_line = Line { total: 0, is_final: false }

pub spec fn Line.left_of(self, estimate: Int) -> Int {
  claim result >= 0

  if @is_final or @total >= estimate { 0 } else { estimate - @total }
}

// How much of the day's estimate has still to sell.
pub fn Line.rest(self, estimate: Size) -> Size {
  claim result == @left_of(estimate)

  if @is_final { 0 } else { max(estimate - @total, 0) }
}

// One product's units in the day's deals: those that have sold, and those that have still to.
pub data InDeals { sold: Size = 0, rest: Size = 0 }

// All that the day's lines say of one product.
pub data Reported { own: Line, in_deals: InDeals }

pub fn Reported.total(self) -> Int { @own.total + @in_deals.sold }
