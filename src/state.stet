// The stored data, and the rules that every change to it has to pass.
import server/saved_state { Tx }
import server/store
import ./days { Day }
import ./product { Product }

// A clerk has role 0.
pub const manager_role = 1

const max_products = 20_000

pub type State {
  pub today: Day = 0,                                        // books.stet keeps this up to date.
  pub products: store.Table<Text, Product> = store.Table(),  // by SKU
}

pub State is store.Tables

pub const database = saved_state.Database<State>.new()

// Returns the product as it stands today.
pub fn State.product(self, sku: Str) -> Product? { (try @products.get(sku)).on(@today) }

pub State is saved_state.Stored {
  keeps_members = true

  fn rules(_before: State, after: State, edit tx: Tx) {
    State { today: _, products } = after  // A new table won't compile until it's listed here.

    tx.guard_rule(
      "the number of products is limited",
      products.size() <= max_products,
      message: "The store has too many products.",
    )
  }
}
