# Notes

## Rules that must always hold
1. An offer is on the flyer only if projected stock covers it without touching the store's reserve.
   That holds after any report of sales too, for every offer whose selling isn't over. Today's is over
   while the offer's own line is `final`, and for a product that was counted at closing.
2. An offer is never released if it would take from the reserve while we wait for a flight in the
   projection.
3. No unit is counted toward two offers, after its expiry, or before its flight has come.
4. An offer that has been published, started or not, is never changed or removed without a notice.
   A day that has passed never changes, unless it went unsaved or the clock goes back (see below).
5. Only the manager publishes an offer, withdraws it or changes its price. What's published is the
   plan that they looked at.
6. Shoppers see only the flyer and its notices, and can change nothing. No reply to them depends on
   drafts, stock, sales, reserves, flights or an unused substitute, except through the offers' days
   and `sold_out`. An offer's id may show when it was drafted.
7. Cargo that's due is never both in a count and still awaited, unless the clerk said that the count
   was without it. That goes by the flights as they stood at the count (README.md has the limits).
8. Each reported sale comes off the books once, however often its total is sent, and no correction of
   a total makes stock that wasn't counted or landed.
9. Correcting a price moves no stock, and changes no offer's dates or limits.
10. No deal loses a coming day, or gets a lower limit, because of a substitute.
11. No cut takes a limit below half of the extra demand while one coming day could still run at half.

## Other rules

### Stock and sales
- The rest of the day's sales are still to come off a count, unless it says `after_closing` from noon
  on. With no reports that's the whole day's, so a plain count at midday errs on the low side.
- The latest count decides. A plain one after one at closing brings back the rest, and later totals
  move the stock again. One that's taken as last night's still reflects that morning's reports.
- Between counts, stock is assumed to sell as reported, and otherwise as projected, soonest expiry
  first. Sales that a bare shelf missed aren't made up on a later day.
- Once a day has opened, its offers' units count as sold, even if an offer is then stopped, until a
  `final` report of its deals says otherwise. A product's `on_offer_today` is what was set aside when
  the day opened.
- A report's lines are taken together, so sales that it moves between a product's own line and its
  deals leave the stock as it was.
- A lot that reported sales have emptied isn't shown. It counts toward its product's 200 until
  midnight or the next count, since a correction may bring it back.
- A flight carries each product that has a line in its cargo, even one of no units or past its date.
  If several flights hold up a count, the refusal names the one that was due first.

### Redrafting
- A redraft needs no approval, and never goes beyond the days, amounts and substitute that the manager
  published. A withdrawn offer never comes back.
- A day that an offer lost or had limited is put back only when stock covers all that was published
  for it. A substitute needs stock for half of its demand to get a day, and ignores the draft's limit.
- What a cut leaves over may put whole days back as published, earliest first, so long as no other
  day's limit is lowered for it. Where a day's limit would rise at such a cost, each day gets as much
  as fits of the limit that it had instead.
- A deal or a substitute that would be cut below half gives up those days for the first lost day that
  can run at half, if there is one. For a deal, that comes before any substitute (rules 10 and 11).
- No offer loses a substitute's day so that another can come back, unless it gets its deal for that
  day, or the other would be cut below half.

### Refusals
- A draft's `daily_limit` must be below its extra demand.
- A report with several faults gets the first of `wrong_day`, `before_noon`, `not_on_sale`,
  `unknown_product` and `listed_twice`.
- A correction of prices with several faults gets the first of 403, 404, `offer_over` and 400. A price
  that's null is taken as left out.

### Wrong clocks and unsaved days
- If the clock goes back by one day, the store stays on the later day. That day's noon hasn't come, so
  any `after_closing` count is taken as the morning's.
- If the clock goes back further, the store follows it. Reads show this at once, and it's saved by the
  next write or on the hour.
  - Stock that was written off meanwhile has to be counted again, and a product that was touched
    meanwhile loses up to two more days' sales.
  - Offers in a week that's no longer open go off, with a notice, and come back if stock allows when
    it opens.
  - A day that's reopened takes its offers' latest prices, with a notice. An offer that was stopped on
    that day counts as having opened with it.
  - If it's the last day that had a report, it keeps its lines, and the stock is taken to reflect them.
    Any other day starts with none.
  - If the clock was set back by mistake, days that have really passed are redrafted, and their stock
    is written off twice.
- A clock that shows a date before 2025 is taken to have been reset. The store stays on the last day
  that it saved until the clock is set.
- While nothing can be saved, as with a full disk, shoppers still get the flyer with that day's
  redraft. If the whole day goes unsaved, its notices are lost.
- On days that were never saved, as when the server was down, offers are taken to have run as the
  flyer had them. Whatever that day's redraft would have put on sale counts as sold too.
