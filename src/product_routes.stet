// The routes with which clerks enter products.
import json { Json }
import server/http { Request, Response, SignedIn }
import server/verbs { Verbs }
import ./product { Name, Product, Sku }
import ./shelf { Units, UsualSales }
import ./state { database }

pub fn add_routes(edit router: http.Router<Text>) { router.write("PUT /products/:sku", save) }

data ProductForm is Json { name: Name, usual_sales: UsualSales, reserve: Units }
data ProductView is Json { sku: Text, name: Text, usual_sales: UsualSales, reserve: Int }

fn view(sku: Str, product: Product) -> ProductView {
  ProductView {
    sku,
    name: product.name,
    usual_sales: product.usual_sales,
    reserve: product.reserve,
  }
}

fn save(caller: SignedIn<Text>, request: Request, sku: Sku, form: ProductForm) -> Response {
  database.write(request, caller, (state, _) => {
    product = Product { name: form.name, usual_sales: form.usual_sales, reserve: form.reserve }
    state.products.put(sku, product)
    http.json_of(200, view(sku, product))
  })
}
