// The published flyer, which anyone may read.
import time { Date }
import server/http { Anyone, Request }
import server/verbs { Verbs }
import ./books
import ./days { monday_of, week_named }
import ./flyer { Flyer }

pub fn add_routes(edit router: http.Router<Text>) {
  router.read("GET /flyer", show_current)
  router.read("GET /flyers/:week", show)
}

fn show_current(_: Anyone, request: Request) -> Flyer {
  books.read(request, state => Flyer(state, monday_of(state.today)))
}

fn show(_: Anyone, request: Request, week: Date) -> Flyer {
  monday = week_named(week)
  books.read(request, state => Flyer(state, monday))
}
