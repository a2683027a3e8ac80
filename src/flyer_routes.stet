// The published flyer, which anyone may read.
import error
import json { Json }
import time { Date }
import server/http { Anyone, Request }
import server/verbs { Verbs }
import ./books
import ./days { monday_of, week_named }
import ./flyer { Flyer, NoticeView }

pub fn add_routes(edit router: http.Router<Text>) {
  router.read("GET /flyer", show_current)
  router.read("GET /flyers/:week", show)
  router.read("GET /flyers/:week/offers/:id/notices", list_notices)
}

fn show_current(_: Anyone, request: Request) -> Flyer {
  books.read(request, state => Flyer(state, monday_of(state.today)))
}

fn show(_: Anyone, request: Request, week: Date) -> Flyer {
  monday = week_named(week)
  books.read(request, state => Flyer(state, monday))
}

data NoticeList is Json { notices: List<NoticeView> }

fn list_notices(_: Anyone, request: Request, week: Date, id: Str) -> NoticeList {
  monday = week_named(week)
  books.read(request, state => {
    offer = error.found(state.offers.get((monday, id)))
    NoticeList { notices: offer.notices.map(notice => NoticeView(id, offer, notice)) }
  })
}
