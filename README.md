# The Flyer and the Plane

An HTTP service that releases an Arctic store's weekly offers only when stock should cover them, and
redrafts the flyer when a freight flight slips.

Clerks enter products, stock and flights, and draft offers. The service projects each shelf day by
day and proposes limits or later starts. The manager publishes that plan. From then on, any change
to stock or flights, or report of sales from the till, redrafts the flyer at once, with a notice for
shoppers.

## Running it

    stet build
    MANAGER_NAME=mary MANAGER_PASSWORD='a long password' TZ=America/Iqaluit tmp/main

It listens on 127.0.0.1:8080 (`HOST`, `PORT`) and keeps its data in data/ (`DATA`). `TZ` says when
the store's day ends. The manager's account is made on the first start.

This publishes flour for next week, and then delays its flight. It needs curl 7.82 and GNU date.

```sh
api() { curl -s -X "$1" "127.0.0.1:8080$2" -H "Authorization: Bearer $token" ${3:+--json "$3"}; echo; }
field() { grep -o "\"$1\":\"[^\"]*" | head -1 | cut -d'"' -f4; }
week=$(TZ=America/Iqaluit date -d 'next monday' +%F)

token=$(curl -s 127.0.0.1:8080/login --json '{"name":"mary","password":"a long password"}' | field token)
api PUT /products/flour '{"name":"Flour, 10 kg","usual_sales":[1,1,1,1,2,2,0],"reserve":5}'
api PUT /products/flour/stock '{"lots":[{"units":5}]}'
flight=$(api POST /flights '{"name":"Sunday freighter","due":"'$(date -d "$week -1 day" +%F)'",
  "cargo":[{"sku":"flour","units":100}]}' | field id)
api POST /flyers/$week/drafts '{"deal":{"title":"Flour","price":24.99,
  "goods":[{"sku":"flour","units":1}],"extra_demand":10}}'

plan=$(api GET /flyers/$week/plan | field plan)
api POST /flyers/$week/publish '{"plan":"'$plan'"}'
api PATCH /flights/$flight '{"due":"'$(date -d "$week +2 days" +%F)'"}'
curl -s 127.0.0.1:8080/flyers/$week
```

The flyer now has a notice like this one:

> The freight flight is delayed, so our offer of Flour has changed. Mon 11 Jan to Wed 13 Jan: not on
> offer. Thu 14 Jan to Sun 17 Jan: Flour at 24.99.

## How it decides

- **An offer is covered** if, on each of its days, that morning's stock of each of its goods holds
  the usual sales, every offer's extra demand and the reserve. For seven days afterward, usual sales
  and the reserve must also get all that they'd have had with no offers.
- **Stock** counts through its expiry date. Cargo counts from the morning after its flight is due,
  or after it lands. A flight that isn't marked as landed by midnight is overdue, and counts for
  nothing until it lands or is given a new date.
- **A daily limit** is a number of deals each day for the whole store, and not for each household.
- **A count** replaces a product's stock, and the service can't know what was counted. So while the
  product is on an awaited flight that's due today or earlier, a count gets 409 `flight_not_landed`.
  Mark the flight as landed and then count, or send `without_cargo: true` to say that the count holds
  none of its cargo. That leaves two limits:
  - A flight that comes early must be marked before its goods are counted, or the books have them
    twice. The same goes for a flight, or a line of its cargo, that hasn't been entered yet.
  - A flight that's marked days late needs a count afterward, since what has sold of its cargo is
    still on the books.
- **A count that says `after_closing`** has no more of today's sales to come off it, if it's sent
  from noon on the store's clocks. Before noon it's taken as last night's, just as if it didn't say
  so.
- **A report of sales** gives the day's totals so far: each product's `units` outside offers, and
  each offer's `deals`. A line replaces the earlier one, and those that are left out stay as they
  were. Deals take the goods that their offer had on sale when the day opened, even past its limit,
  or once it has been stopped or withdrawn.
  - Sales come off at once: soonest expiry first, then from today's cargo, and never below none. A
    lower total puts them back.
  - Each line still has to sell its estimate less its total, which is its *rest*. That's projected,
    and comes off at midnight. The lines of a report that says `final` have none.
  - A count reflects what was reported before it, so only later changes in a product's total move its
    stock, and a fall never lifts it above the count and what has landed since. After a count at
    closing, that day's totals don't move it at all.
  - An offer's `today` says `sold_out: true` while it has a limit and its reported deals reach it.
- **Reports have two limits:**
  - Send the totals just before a count in trading hours, or the sales between them come off twice.
  - A past day can be put right only by a count.
- **A draft fits** if it's covered and also lasts until the plane. For each of its deal's goods, take
  the last awaited flight that carries it and isn't overdue. Through that flight's due day, or the
  projection's last day if that's sooner, the offer may take nothing that usual sales or the reserve
  would have had without it. With no such flight, only the seven days apply.
- **A draft that doesn't fit** gets the longest run of its days on which at least half of its extra
  demand fits, rounded up, with the highest limit that does. If its own limit is below half, that has
  to fit instead. Only if no day does is the limit lower, or the draft held. Drafts get stock in the
  order they were written, and start tomorrow at the earliest.
- **A published offer that's no longer covered** is cut in the same way, and its substitute, if it
  has one, fills the days that it lost. A substitute is cut by its own demand. Days are put back when
  stock returns.
  All of that goes by the seven days alone, so that canceling a flight never makes an offer bigger. A
  flight that's entered or delayed after publishing can therefore still leave the reserve short.
- **When stock is short,** every deal on the flyer gets it before any substitute, from tomorrow on.
  Among deals, and among substitutes, offers that have started get it first, then those of earlier
  weeks, and then those drafted first. An offer has started once a day has opened with it on sale, even
  if it was then stopped. No offer is cut to restore another, and a new draft can't take what a
  substitute holds.
- **Offers that are kept off only by each other's substitutes** come back together, on each day for
  which stock then covers what was published. Where more want the stock than can come back:
  - Those that can come back alone go first, then those whose substitute has goods that another of
    them needs, and then the rest.
  - Within each of those, they go in the order above. Each takes its earliest days.
  - A day that misses out keeps its substitute, and so does any that depended on it, even if another
    order would have brought more back.
- **Today's terms** change only if today's shelf doesn't hold the rest of the day's sales and the
  reserve, the offer runs out, or the manager withdraws it or corrects a price. No shortage stops an
  offer while its own line is `final`, and nor does one of a product that was counted at closing. If
  the shelf is short of a product, every offer that's still selling it stops, and a stop lasts the day.
  Otherwise the terms stand, since shoppers may be on their way, so a delay can leave a later day's
  reserve short by up to today's deals.
- **An offer with no limit today runs out** once today's shelf can't make up one more deal. That
  doesn't apply while its line is `final`, or to those of its goods that were counted at closing. Each
  offer is judged alone, and cargo that landed today isn't on today's shelf. That one deal may come out
  of the reserve.
- **A corrected price** shows at once, in the offer and in its days from today on, and later redrafts
  keep it. Days that have passed and earlier notices keep the prices that they had. It posts a notice,
  unless all that changes is the price of a substitute that has no day from today on.

## The API

Bodies are JSON, and dates are like `2027-03-08`. `:week` is a Monday, and a `?` marks an optional
field. An error is `{"error": code, "message": …}`. To make a write safe to retry, send an
`Idempotency-Key` header.

| Who | Route | Body or reply |
|-|-|-|
| Anyone | `GET /flyer`, `GET /flyers/:week` | The offers, with their `days` and what applies `today`, and each one's latest notice |
| | `GET /flyers/:week/offers/:id/notices` | All of an offer's notices, oldest first |
| | `POST /login` | `{name, password}`, which gives a bearer `token` |
| | `GET /healthz` | |
| Staff | `PUT /products/:sku` | `{name, usual_sales, reserve}`, with seven days of sales from Monday |
| | `PUT /products/:sku/stock` | `{lots: [{units, expires?}], after_closing?, without_cargo?}` |
| | `GET /products`, `GET /products/:sku` | For the list's next page, pass its `next` as `?from=` |
| | `GET /products/:sku/projection` | The next 35 days, with the published offers |
| | `POST /sales` | `{date, final?, products?: [{sku, units}], offers?: [{id, deals}]}`. It replies as `GET` does |
| | `GET /sales` | `{date, products, offers}`, with all of today's lines, each with its own `final` |
| | `POST /flights` | `{name, due, cargo: [{sku, units, expires?}]}` |
| | `PATCH /flights/:id` | `{due?, cargo?}` |
| | `POST /flights/:id/land` | `{cargo?}`, which is what really came |
| | `POST /flights/:id/cancel` | |
| | `GET /flights`, `GET /flights/:id` | The list has those that are still awaited |
| | `POST /flyers/:week/drafts`, `PUT /flyers/:week/drafts/:id` | `{deal, substitute?, starts?, ends?, daily_limit?}` |
| | `GET /flyers/:week/drafts`, `DELETE /flyers/:week/drafts/:id` | |
| | `GET /flyers/:week/plan` | A `plan` id, and each draft's `verdict`, proposed `days` and `advice` |
| | `POST /password`, `POST /logout` | `{old_password, new_password}` for the first |
| Manager | `POST /flyers/:week/publish` | `{plan}`. It gets 409 `plan_changed` if the proposals are no longer the same |
| | `POST /flyers/:week/offers/:id/withdraw` | `{reason}`, which shoppers see |
| | `PATCH /flyers/:week/offers/:id` | `{price?, substitute_price?}`. Like a withdrawal, it replies with that week's flyer |
| | `POST /clerks`, `GET /clerks`, `DELETE /clerks/:id` | `{name, password}` for the first |

A deal or a substitute is `{title, price, goods: [{sku, units}], extra_demand}`, and `extra_demand`
is deals a day on top of usual sales. `advice` names a product that runs short and when, with a
`daily_limit` and a `later_start` if either alone would do. To take one in place of the proposal,
put it in the draft. A draft that's held stays a draft, and can be published later.

A report may have 2,000 lines in each list, with totals from 0 to 1,000,000. It gets 409 `wrong_day`
if `date` isn't the store's day, `before_noon` if it's `final` before that day's noon, and
`not_on_sale` for an offer that today didn't open with on sale. It gets 400 `unknown_product`, or
`listed_twice` for a SKU or an id that is. A report that's refused changes nothing.

A correction of prices gets 404 for an id that isn't a published offer of that week, and 409
`offer_over` once the offer is withdrawn or its last day has passed. It gets 400 for a bad price,
`no_price` with neither field, and `no_substitute` for a `substitute_price` if the offer has none.
Sending the prices that it already has changes nothing.

This week's flyer and the next three are open, with up to 100 offers each, counting those that were
withdrawn, and 8 goods in a deal.
There may be 20,000 products, and 50 awaited flights of 2,000 lines. A product may have 50 lots in
a count, 50 on flights and 200 in the store. A landing that would go past that gets 409
`too_many_lots`, and a count `without_cargo` makes room. With all of that in use, a delay that hits
every offer takes about two seconds, or up to twenty if all of its products have all of their lots.
A plan in which nothing fits then takes up to ten.

There are three more limits:
- A very full store can take minutes to catch up after an outage. Requests may get 503 or 504
  meanwhile, and retrying them can keep it from finishing.
- A clock that runs ahead and is put right can set today's deals aside twice, and so cut an offer that
  stock covers.
- A redraft stops putting days back after about 2,000 tries, each of one offer. That takes hundreds of
  offers that wait for each other's goods, and those that are left keep their substitutes.

## What's proved, and what's tested

The proofs are about calls that return, and about the stock on the books, which may differ from the
real shelves. They take the server library's word for its tables and its router.

The first three lists are proved of the functions that do each job. That a route reads its request
rightly, calls those functions, saves their answers and shows them in its reply is only tested,
unless it's under "Checked at every change".

**Proved of the stock:**
- A shelf passes its check just when its offers are covered, as defined above. No unit is then counted
  twice: any run of days that ends in an offer has enough for its offers, its usual sales and the
  reserve, from lots that are ready and in date during that run. On a day with no offer, that counts
  only the usual sales that the shelf could meet.
- The check at every change passes only if every published offer is covered from tomorrow on. It counts
  only the product's own stock and cargo on awaited flights that aren't overdue, less today's sales.
  The projection reaches seven days past every such offer, and past every open week.
- For each offer that's on sale today, that check also needs today's shelf of each of its goods, less
  the reported sales, to hold the rest of the deals, the rest of the usual sales and the reserve. It
  leaves out an offer whose own line is `final`, and a product that was counted at closing. An offer is
  found to be short today just when it fails that. The seven days after today's offers aren't checked
  again.
- A lot keeps its units and its expiry date through a count or a landing. The passing of days adds no
  unit and moves no date. The sales of the day on which a product last changed come off when that day
  ends. That later days' sales come off too is only tested.
- A flight holds up a count just when it's awaited, is due today or earlier and carries the product,
  and the count isn't `without_cargo`.
- Planning a draft or redrafting the flyer never leaves a shelf short that was covered before.
- The search for a limit and dates leaves alone a draft, a deal or a substitute whose days are all
  covered, and never raises a limit. If any one of those days is covered at half of the demand, it
  takes no limit below half. What the whole plan or redraft then does is only tested, and so is that
  no deal is cut for a substitute. Nothing proves that a cut is no bigger than it has to be.
- A proposal takes nothing that usual sales or the reserve would have had without it, on any
  projected day through the due day of any awaited flight that carries its deal's goods. That doesn't
  cover its substitute, or later redrafts. That the plan looks no further than the last such flight
  is only tested.
- Once it has made its cuts, a redraft makes at most 2,000 tries at putting deals' days back, alone or
  together, plus one for each offer. That it puts any back, or finds a substitute, is only tested, and
  so is the time that it takes.

**Proved of reported sales:**
- A line replaces the earlier one, and today's other lines stay as they were.
- Only the change in a product's total moves its stock, so the same total again moves nothing. A lower
  total puts back no more than has come off since the count. After a count at closing, no total moves
  it.
- No report makes a unit that wasn't counted or landed, or keeps one in date for longer.
- A product's units in deals are each offer's reported deals times the goods that it opened the day
  with. While an offer is on sale, that's what the flyer has.
- An offer is found to be sold out just when it has a limit today and its deals reach it.
- An offer is found to have run out just when it has, as defined above. That it then stops is only
  tested.
- What a stopped or withdrawn offer opened with, the order in which lots sell, the refusals, and where
  `sold_out` appears are only tested.

**Proved of correcting a price:**
- It changes no product, flight, draft or reported sale, and no offer's dates, limits, goods or
  estimates.
- The offer then has the prices that it was given, and so do its days from today on, if they had its
  prices before. The same prices again change nothing. There's a notice just if the offer's own price
  changes, or that of a substitute that has a day from today on.
- That the prices go to the offer that was named and to no other, that the route changes nothing
  else, and its refusals, are only tested.

**Proved of every route and job:**
- None removes a published offer, or alters its past notices, titles, goods or estimates.
- None changes an offer's days or its own price without adding a notice.
- None changes a day that has passed, even in price. That's by the books' date, so a clock that goes
  back by more than a day reopens those days.
- A flight that has landed or been canceled never changes.
- Without signing in, the only routes are the flyers, the notices, `/login` and `/healthz`, and only
  `/login` may write. The three routes above that publish, withdraw and correct a price are the
  manager's. That no other route lets a clerk do those things is checked at every change.

**Proved of what shoppers are told:**
- The flyer and its notices depend only on the date, the published offers and which of them have sold
  out. Drafts, products, flights and sales don't show in any other way, even in a refusal.
- An offer's entry and the words of its notices don't depend on a substitute that they don't put on
  sale. That such a substitute never causes a notice is proved only of correcting its price.
- That leaves out how long a reply takes, and the routes themselves, which first bring the books up
  to date. Tests compare whole servers that differ in a draft, a count, a reserve, a flight, a
  report or a substitute. Shoppers can still infer something of stock from limits and notices, and an
  offer's id shows when it was drafted.

**Checked at every change,** which isn't saved if it fails: stock covers every published offer whose
selling isn't over, a new offer lasts until its goods' last flights, only the manager publishes,
withdraws or changes a published price, an offer that changes has its latest prices from today on, no
product goes past 200 lots, no day's sales are taken as over before its noon, the date moves only to
the day on the store's clocks, each product has the total of today's lines, what today opened with
stays as it was, and a redraft gives no day more of a deal than was published for it. That no route
ever fails these is only tested. Until a new day has been saved, reads work it out on a copy, and only
the last of these checks applies to that. So if the disk stays full over two midnights, shoppers see
the first day's changes undone. The same goes for a clock that's put right in the last hour of a day.

**Only tested:** the choice of limits, dates and substitutes, which offer gets stock first, which come
back together, the turn of the day and a clock that's put right or reset, that what was on sale on an
unsaved day counts as sold, the wording and causes of notices, that the flyer shows the dates, limits
and prices that were saved, that a withdrawn offer stays off, signing in and who may call the other
routes, that the plan published is the one that was read, races and crashes.

src/town.tests plays random weeks against a model of the real shelves. It checks that shoppers find
all that the flyer promises, that the projection agrees with it, that a new offer lasts until the
plane, and that a draft that fits is published as written. Its clerks count at any hour, and before a
landing is marked, and between any two steps its till may send or correct totals, and its manager may
correct a price.
src/planner.tests redrafts random offers that share goods, with and without their substitutes.
src/books.tests turns the days of random stores, with unsaved days, wrong clocks, reports and prices.
test/largest.stet and test/slowest.stet run the built server at its limits.
