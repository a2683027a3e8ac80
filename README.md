# The Flyer and the Plane

This is an HTTP service for an Arctic store whose goods come by air. In a town with one store,
advertising flour that hasn't arrived wastes everyone's trip. So the service releases the store's
weekly offers only when stock should cover them, and changes the flyer when a freight flight slips.

Clerks enter products, stock and flights, and draft offers. The service projects each shelf day by
day and proposes limits or later starts, and the manager publishes that plan. From then on, any change
to stock or flights, or report of sales from the till, corrects the flyer at once, with a notice for
shoppers.

## Words used here

- **The books** are all that the service has been told or has worked out about stock, flights and sales.
  They may differ from the real shelves.
- A product's **usual sales** are what it sells on each weekday with no offer. Its **reserve** is the
  stock that offers must leave alone.
- A **lot** is some units of a product that have one expiry date. A **count** is a clerk's list of the
  lots that are in the store.
- A **deal** is what a shopper gets for one price, which is one product or several, called its **goods**.
  Its **extra demand** is how many deals should sell each day, on top of usual sales.
- An **offer** puts a deal on the **flyer** for some days of one week, and is a **draft** until it's
  published. Its **daily limit**, if it has one, is for the whole store and not for each household.
- A **substitute** is a second deal that a draft may name. It stands in on days that the offer loses
  after it's published.
- A **redraft** fits the published offers to the stock again. It **cuts** an offer by lowering its limit
  or taking days away, and a **notice** tells shoppers of each change.
- A **report** is the till's totals for the day so far. Each **line** of it is the total for one product
  or one offer. A flight's cargo has lines too, each of which is one lot.

## Running it

Build the server and start it:

    stet build
    MANAGER_NAME=mary MANAGER_PASSWORD='a long password' TZ=America/Iqaluit tmp/main

It listens on 127.0.0.1:8080 and keeps its data in data/, unless you set `HOST`, `PORT` or `DATA`. `TZ`
says when the store's day ends. The manager's account is made on the first start.

While that runs on a new store, paste this into another terminal. It publishes an offer of flour for
next week, and then delays the flour's flight until Wednesday. It needs curl 7.82 and GNU date.

```sh
api() { curl -s -X "$1" "127.0.0.1:8080$2" -H "Authorization: Bearer $token" ${3:+--json "$3"}; echo; }
field() { grep -o "\"$1\":\"[^\"]*" | head -1 | cut -d'"' -f4; }
week=$(TZ=America/Iqaluit date -d 'next monday' +%F)

token=$(curl -s 127.0.0.1:8080/login --json '{"name":"mary","password":"a long password"}' | field token)
api PUT /products/flour '{"name":"Flour, 10 kg","usual_sales":[1,1,1,1,2,2,0],"reserve":5}'
api PUT /products/flour/stock '{"lots":[{"units":5}]}'
flight=$(api POST /flights '{"name":"Sunday freighter","due":"'$(date -d "$week -1 day" +%F)'",
  "cargo":[{"sku":"flour","units":100}]}' | field id)
api POST /flyers/$week/drafts '{"deal":{"title":"Flour","price":24.99,
  "goods":[{"sku":"flour","units":1}],"extra_demand":10}}'

plan=$(api GET /flyers/$week/plan | field plan)
api POST /flyers/$week/publish '{"plan":"'$plan'"}'
api PATCH /flights/$flight '{"due":"'$(date -d "$week +2 days" +%F)'"}'
curl -s 127.0.0.1:8080/flyers/$week
```

The flyer now has this notice, with next week's dates:

> The freight flight is delayed, so our offer of Flour has changed. Mon 11 Jan to Wed 13 Jan: not on
> offer. Thu 14 Jan to Sun 17 Jan: Flour at 24.99.

## How it decides

NOTES.md has the finer points, and the rules that must always hold.

### Stock
Stock counts through its expiry date. Cargo counts from the morning after its flight is due, or after
it lands. A flight that isn't marked as landed by midnight is overdue, and counts for nothing until it
lands or is given a new date.

A count replaces a product's stock, and the service can't know what was counted. So while the product
is on an awaited flight that's due today or earlier, a count gets 409 `flight_not_landed`. Mark the
flight as landed and then count, or send `without_cargo: true` to say that the count holds none of its
cargo.

A count that says `after_closing` has no more of today's sales to come off it, if it's sent from noon
on the store's clocks. Before noon it's taken as last night's, just as if it didn't say so.

### Reports of sales
A report gives each product's `units` outside offers, and each offer's `deals`. A line replaces the
earlier one, and those that are left out stay as they were. Deals take the goods that their offer had on
sale when the day opened, even past its limit, or once it has been stopped or withdrawn.

- Sales come off at once, from the lots that expire soonest and then from today's cargo. The stock never
  goes below none, and a lower total puts sales back.
- Each line still has to sell its estimate less its total, which is its *rest*. That's projected, and
  comes off at midnight. The lines of a report that says `final` have no rest.
- A count reflects what was reported before it, so only later changes in a product's total move its
  stock, and a fall never lifts it above the count and what has landed since. After a count at
  closing, that day's totals don't move it at all.

### The plan for drafts
An offer is **covered** if, on each of its days, that morning's stock of each of its goods holds all of
the usual sales, every offer's extra demand up to its limit, and the reserve. For seven days afterward,
usual sales and the reserve must also get all that they'd have had with no offers.

A draft **fits** if it's covered and also lasts until the plane. For each of its deal's goods, take the
last awaited flight that carries it and isn't overdue. Through that flight's due day, or the
projection's last day if that's sooner, the offer may take nothing that usual sales or the reserve
would have had without it. With no such flight, only the seven days apply.

A draft that doesn't fit gets the longest run of its days on which at least half of its extra demand
fits, rounded up, with the highest limit that does. If its own limit is below half, that has to fit
instead. Only if no day does is the limit lower, or the draft held back. Drafts get stock in the order
they were written, and start tomorrow at the earliest.

### Redrafts
A published offer that's no longer covered is cut in the same way, and its substitute, if it has one,
fills the days that it lost. A substitute is cut by its own demand. Days are put back when stock
returns. All of that goes by the seven days alone, so that canceling a flight never makes an offer
bigger.

When stock is short, every deal on the flyer gets it before any substitute, from tomorrow on. Among
deals, and among substitutes, offers that have started get it first, then those of earlier weeks, and
then those drafted first. An offer has started once a day has opened with it on sale, even if it was
then stopped. No offer is cut to restore another, and a new draft can't take what a substitute holds.

Offers that are kept off only by each other's substitutes come back together, on each day for which
stock then covers what was published. Sometimes more want the stock than can come back:
- Those that can come back alone go first, then those whose substitute has goods that another of them
  needs, and then the rest.
- Within each of those groups, they go in the order above, and each takes its earliest days.
- A day that misses out keeps its substitute, and so does any that depended on it, even if another
  order would have brought more back.

### Today's offers
Shoppers may be on their way, so today's terms change only if the manager withdraws the offer or
corrects a price, or if the offer is stopped. A stop lasts the day, and has one of two causes:
- An offer is **short** if today's shelf of one of its goods doesn't hold the rest of the day's sales and
  the reserve. Every offer that's still selling that product stops.
- An offer with no limit today **runs out** once today's shelf can't make up one more deal. Each offer is
  judged alone for that.

Neither applies while the offer's own line is `final`, or to those of its goods that were counted at
closing. Cargo that landed today isn't on today's shelf.

An offer with a limit is **sold out** while its reported deals reach that limit. Its `today` then says
`sold_out: true`.

### Prices
A corrected price shows at once, in the offer and in its days from today on, and later redrafts keep
it. Days that have passed and earlier notices keep the prices that they had. A correction posts a notice,
unless all that changes is the price of a substitute that has no day from today on.

## The API

Bodies are JSON, and dates are like `2027-03-08`. `:week` is a Monday, `:sku` is the code that you choose
for a product, and a `?` marks an optional field. An error is `{"error": code, "message": …}`. To make
a write safe to retry, send an `Idempotency-Key` header. Staff are the clerks and the manager.

| Who | Route | Body or reply |
|-|-|-|
| Anyone | `GET /flyer`, `GET /flyers/:week` | The offers, with their `days` and what applies `today`, and each one's latest notice |
| | `GET /flyers/:week/offers/:id/notices` | All of an offer's notices, oldest first |
| | `POST /login` | `{name, password}`, which gives a bearer `token` |
| | `GET /healthz` | |
| Staff | `PUT /products/:sku` | `{name, usual_sales, reserve}`, with seven days of sales from Monday |
| | `PUT /products/:sku/stock` | `{lots: [{units, expires?}], after_closing?, without_cargo?}` |
| | `GET /products`, `GET /products/:sku` | For the list's next page, pass its `next` as `?from=` |
| | `GET /products/:sku/projection` | The next 35 days, with the published offers |
| | `POST /sales` | `{date, final?, products?: [{sku, units}], offers?: [{id, deals}]}`. It replies as `GET` does |
| | `GET /sales` | `{date, products, offers}`, with all of today's lines, each with its own `final` |
| | `POST /flights` | `{name, due, cargo: [{sku, units, expires?}]}` |
| | `PATCH /flights/:id` | `{due?, cargo?}` |
| | `POST /flights/:id/land` | `{cargo?}`, which is what really came |
| | `POST /flights/:id/cancel` | |
| | `GET /flights`, `GET /flights/:id` | The list has those that are still awaited |
| | `POST /flyers/:week/drafts`, `PUT /flyers/:week/drafts/:id` | `{deal, substitute?, starts?, ends?, daily_limit?}` |
| | `GET /flyers/:week/drafts`, `DELETE /flyers/:week/drafts/:id` | |
| | `GET /flyers/:week/plan` | A `plan` id, and each draft's `verdict`, proposed `days` and `advice` |
| | `POST /password`, `POST /logout` | `{old_password, new_password}` for the first |
| Manager | `POST /flyers/:week/publish` | `{plan}`. It gets 409 `plan_changed` if the proposals are no longer the same |
| | `POST /flyers/:week/offers/:id/withdraw` | `{reason}`, which shoppers see |
| | `PATCH /flyers/:week/offers/:id` | `{price?, substitute_price?}`. Like a withdrawal, it replies with that week's flyer |
| | `POST /clerks`, `GET /clerks`, `DELETE /clerks/:id` | `{name, password}` for the first |

A deal or a substitute is `{title, price, goods: [{sku, units}], extra_demand}`. A plan's `advice` names
a product that runs short and when, with a `daily_limit` and a `later_start` if either alone would do.
To take one in place of the proposal, put it in the draft. A draft that's held stays a draft, and can
be published later.

A report gets 409 `wrong_day` if `date` isn't the store's day, `before_noon` if it's `final` before that
day's noon, and `not_on_sale` for an offer that wasn't on sale when today opened. It gets 400
`unknown_product` for a SKU that isn't a product, and `listed_twice` if it repeats a SKU or an id. A
report that's refused changes nothing.

A correction of prices gets 404 for an id that isn't a published offer of that week, and 409
`offer_over` once the offer is withdrawn or its last day has passed. It gets 400 for a bad price,
`no_price` with neither field, and `no_substitute` for a `substitute_price` if the offer has none.
Sending the prices that it already has changes nothing.

## Limits

### Sizes
- This week's flyer and the next three are open. Each may have 100 offers, counting drafts and those
  that were withdrawn, and a deal may have 8 goods.
- There may be 20,000 products, and 50 awaited flights of 2,000 lines.
- A product may have 50 lots in a count, 50 on flights and 200 in the store. A landing that would go
  past that gets 409 `too_many_lots`, and a count `without_cargo` makes room.
- A report may have 2,000 lines in each list, with totals from 0 to 1,000,000.

### Time
- With all of that in use, a delay that hits every offer takes about two seconds, or up to twenty if
  all of its products have all of their lots. A plan in which nothing fits then takes up to ten.
- A very full store can take minutes to catch up after an outage. Requests may get 503 or 504
  meanwhile, and retrying them can keep it from finishing.
- A redraft stops putting days back after about 2,000 tries, each of one offer. That takes hundreds of
  offers that wait for each other's goods, and those that are left keep their substitutes.

### Where the books can go wrong
- A flight that comes early must be marked as landed before its goods are counted, or the books have
  them twice. The same goes for a flight, or a line of its cargo, that hasn't been entered yet.
- A flight that's marked days late needs a count afterward, since what has sold of its cargo is still on
  the books.
- Send the till's totals just before a count in trading hours, or the sales between them come off twice.
- A past day's sales can be put right only by a count.
- A clock that runs ahead and is put right can set today's deals aside twice, and so cut an offer that
  stock covers.

### Where the reserve can still run short
- Only a new deal has to last until the plane. A substitute, or a flight that's entered or delayed after
  publishing, can leave the reserve short once the seven days are over.
- Today's terms stand after a delay, so a later day's reserve can be short by up to today's deals.
- An offer with no limit stays on while one more deal can be made up, even out of the reserve.

## What's proved, and what's tested

Here is the short answer for each rule in SPEC.md.

- **An offer is released only if projected stock covers it without touching the reserve.** This is
  checked at every change, and a change that fails the check isn't saved. It's proved that the check
  passes only if stock covers the offers from tomorrow on, and holds what today's have still to sell.
  That no route ever fails the check is only tested.
- **No unit is counted toward two offers or after its expiry.** This is proved of every projected
  shelf that passes that check. The projection starts tomorrow, once today's offers have been set aside.
- **An offer that has started is never removed without a notice.** This is proved of every route and
  job, for any offer that has been published. What the notice says, and that the flyer shows it, are
  only tested.

The proofs are about calls that return, and about the stock on the books. They take the server
library's word for its tables and its router.

The next three lists are proved of the functions that do each job. That a route reads its request
rightly, calls those functions, saves their answers and shows them in its reply is only tested, unless
it's under "Checked at every change".

### Proved of the stock
- A shelf passes its check just when its offers are covered, as defined above. No unit is then counted
  twice: any run of days that ends in an offer has enough for its offers, its usual sales and the
  reserve, from lots that are ready and in date during that run. On a day with no offer, that counts
  only the usual sales that the shelf could meet.
- The check at every change passes only if every published offer is covered from tomorrow on. It counts
  only the product's own stock and cargo on awaited flights that aren't overdue, less today's sales.
  The projection reaches seven days past every such offer, and past every open week.
- For each offer that's on sale today, that check also needs today's shelf of each of its goods, less
  the reported sales, to hold the rest of the deals, the rest of the usual sales and the reserve. It
  leaves out an offer whose own line is `final`, and a product that was counted at closing. An offer is
  found to be short today just when it fails that. The seven days after today's offers aren't checked
  again.
- A lot keeps its units and its expiry date through a count or a landing. The passing of days adds no
  unit and moves no date. The sales of the day on which a product last changed come off when that day
  ends. That later days' sales come off too is only tested.
- A flight holds up a count just when it's awaited, is due today or earlier and carries the product,
  and the count isn't `without_cargo`.
- Planning a draft or redrafting the flyer never leaves a shelf short that was covered before.
- The search for a limit and dates leaves alone a draft, a deal or a substitute whose days are all
  covered, and never raises a limit. If any one of those days is covered at half of the demand, it
  takes no limit below half. What the whole plan or redraft then does is only tested, and so is that
  no deal is cut for a substitute. Nothing proves that a cut is no bigger than it has to be.
- A proposal takes nothing that usual sales or the reserve would have had without it, on any
  projected day through the due day of any awaited flight that carries its deal's goods. That doesn't
  cover its substitute, or later redrafts. That the plan looks no further than the last such flight
  is only tested.
- Once it has made its cuts, a redraft makes at most 2,000 tries at putting deals' days back, alone or
  together, plus one for each offer. That it puts any back, or finds a substitute, is only tested, and
  so is the time that it takes.

### Proved of reported sales
- A line replaces the earlier one, and today's other lines stay as they were.
- Only the change in a product's total moves its stock, so the same total again moves nothing. A lower
  total puts back no more than has come off since the count. After a count at closing, no total moves
  it.
- No report makes a unit that wasn't counted or landed, or keeps one in date for longer.
- A product's units in deals are each offer's reported deals times the goods that it opened the day
  with. While an offer is on sale, that's what the flyer has.
- An offer is found to be sold out just when it has a limit today and its deals reach it.
- An offer is found to have run out just when it has, as defined above. That it then stops is only
  tested.
- What a stopped or withdrawn offer opened with, the order in which lots sell, the refusals, and where
  `sold_out` appears are only tested.

### Proved of correcting a price
- A correction changes no product, flight, draft or reported sale, and no offer's dates, limits, goods
  or estimates.
- The offer then has the prices that it was given, and so do its days from today on, if they had its
  prices before. The same prices again change nothing. There's a notice just if the offer's own price
  changes, or that of a substitute that has a day from today on.
- Its route never redrafts the flyer, except by first bringing the books up to a new day, as every write
  does. The change that it then saves alters no offer's days.
- That the prices go to the offer that was named and to no other, that the route changes nothing
  else, and its refusals, are only tested.

### Proved of every route and job
- No route or job removes a published offer, or alters its past notices, titles, goods or estimates.
- None changes an offer's days or its own price without adding a notice.
- None changes a day that has passed, even in price. That's by the books' date, so a clock that goes
  back by more than a day reopens those days.
- A flight that has landed or been canceled never changes.
- Without signing in, the only routes are the flyers, the notices, `/login` and `/healthz`, and only
  `/login` may write. The three routes above that publish, withdraw and correct a price are the
  manager's. That no other route lets a clerk do those things is checked at every change.

### Proved of what shoppers are told
- The flyer and its notices depend only on the date, the published offers and which of them have sold
  out. Drafts, products, flights and sales don't show in any other way, even in a refusal.
- An offer's entry and the words of its notices don't depend on a substitute that they don't put on
  sale. That such a substitute never causes a notice is proved only of correcting its price.
- That leaves out how long a reply takes, and the routes themselves, which first bring the books up
  to date. Tests compare whole servers that differ in a draft, a count, a reserve, a flight, a
  report or a substitute. Shoppers can still infer something of stock from limits and notices, and an
  offer's id shows when it was drafted.

### Checked at every change
A change isn't saved unless all of these hold. That no route ever fails them is only tested.
- Stock covers every published offer whose selling isn't over, and a new offer lasts until its goods'
  last flights.
- Only the manager publishes, withdraws or changes a published price.
- What today opened with stays as it was, and an offer that changes has its latest prices from today on.
- The date moves only to the day on the store's clocks, and no day's sales are taken as over before its
  noon.
- Each product has the total of today's lines, and none goes past 200 lots.
- A redraft gives no day more of a deal than was published for it.

Until a new day has been saved, reads work it out on a copy, and only the last of these checks applies
to that. So if the disk stays full over two midnights, shoppers see the first day's changes undone. The
same goes for a clock that's put right in the last hour of a day.

### Only tested
- Tests alone check the choice of limits, dates and substitutes, which offer gets stock first, and which
  come back together.
- They check the turn of the day, a clock that's put right or reset, and that what was on sale on an
  unsaved day counts as sold.
- They check the wording and causes of notices, that the flyer shows the dates, limits and prices that
  were saved, and that a withdrawn offer stays off.
- They check signing in, who may call the other routes, that the plan published is the one that was
  read, races and crashes.

### The tests
Run `stet prove --thorough` for the proofs, and `stet test --thorough --scripts` for the tests.
- src/scenes/ runs the whole server on a simulated network, disk and clock, with a file for each subject.
- src/town.tests is a model of the real shelves, against which src/main.tests plays random weeks. It
  checks that shoppers find all that the flyer promises, that the projection agrees with it, that a new
  offer lasts until the plane, and that a draft that fits is published as written. Its clerks count at
  any hour, and before a landing is marked. Between any two steps its till may send or correct totals,
  and its manager may correct a price.
- src/rationing.tests redrafts random offers that share goods, with and without their substitutes.
- src/books.tests turns the days of random stores, with unsaved days, wrong clocks, reports and prices.
- test/largest.stet and test/slowest.stet run the built server at its limits.
