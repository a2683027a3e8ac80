# Notes

## Open questions about the spec
- "A cut never raises a limit", but may the stock that it leaves over? If a cut takes whole days away,
  and what's left covers all that was published for another day, that day is put back, as it would be
  by any later redraft. So a deal published at 6 and cut to seven days at 5 has, after a count of 31,
  Monday at 6 and five days at 5. No day's limit is ever lowered so that another's can rise.

## Rules that must always hold
1. An offer is on the flyer only if projected stock covers it without touching the store's reserve.
   That holds after any report of sales too, for every offer whose selling isn't over. Today's is over
   while the offer's own line is `final`, and for a product that was counted at closing.
2. No unit is counted toward two offers.
3. No unit is counted after its expiry, or before its flight has come.
4. An offer that has been published, started or not, is never changed or removed without a notice.
   A day that has passed never changes, unless it went unsaved or the clock goes back (see below).
5. Only the manager publishes, and what's published is the plan that they looked at.
6. Shoppers see only the flyer and its notices, and can change nothing. No reply to them depends on
   drafts, stock, sales, reserves, flights or an unused substitute, except through the offers' days
   and `sold_out`. An offer's id may show when it was drafted.
7. Cargo that's due is never both in a count and still awaited, unless the clerk said that the count
   was without it. That goes by the flights as they stood at the count (README.md has the limits).
8. Only the manager withdraws an offer.
9. An offer is never released if it would take from the reserve while we wait for a flight in the
   projection.
10. Each reported sale comes off the books once, however often its total is sent.
11. No correction of sales makes stock that wasn't counted or landed.
12. Only the manager changes a published price.
13. Correcting a price moves no stock, and changes no offer's dates or limits.
14. No deal loses a coming day, or gets a lower limit, because of a substitute.
15. No cut takes a limit below half of the extra demand while one coming day could still run at half.

## Other rules
- The rest of the day's sales are still to come off a count, unless it says `after_closing` from noon
  on. With no reports that's the whole day's, so a plain count at midday errs on the low side.
- The latest count decides. A plain one after one at closing brings back the rest, and later totals
  move the stock again. One that's taken as last night's still reflects that morning's reports.
- While the store is on a later day than its clocks (see below), that day's noon hasn't come. So any
  `after_closing` count is then taken as the morning's.
- Between counts, stock is assumed to sell as reported, and otherwise as projected, soonest expiry
  first. Sales that a bare shelf missed aren't made up on a later day.
- A report's lines are taken together, so sales that it moves between a product's own line and its
  deals leave the stock as it was.
- A lot that reported sales have emptied isn't shown. It counts toward its product's 200 until
  midnight or the next count, since a correction may bring it back.
- `on_offer_today` is what was set aside when the day opened, whatever has been reported since.
- A report with several faults gets the first of `wrong_day`, `before_noon`, `not_on_sale`,
  `unknown_product` and `listed_twice`.
- If the clock goes back by one day, the store stays on the later day. If it goes back further, the
  store follows it, but stock that was written off meanwhile has to be counted again, and a product
  that was touched meanwhile loses up to two more days' sales. Offers in a week that's then no
  longer open go off, with a notice, and come back if stock allows when it opens. Reads show this at
  once, and it's saved by the next write or on the hour. If the clock was set back by mistake, days
  that have really passed are redrafted, and their stock is written off twice.
- If a clock that's put right reopens the last day that had a report, that day keeps its lines, and
  the stock is taken to reflect them. Any other day starts with none. An offer that was stopped on a
  day that's reopened counts as having opened with it.
- A clock that shows a date before 2025 is taken to have been reset. The store stays on the last day
  that it saved until the clock is set.
- Cargo is counted on from the morning after its flight, even once it has landed.
- A flight carries each product that has a line in its cargo, even one of no units or past its date.
  If several flights hold up a count, the refusal names the one that was due first.
- A limit is a number of deals each day for the whole store, and not for each household.
- Replacements need no approval. They never go beyond the days, amounts and substitute that the
  manager published.
- Today's terms stand while today's shelf holds the rest of the day's sales and the reserve, since
  shoppers may be on their way. So a delay can leave a later day's reserve short by up to today's deals.
- An offer with no limit today also stops for the day once today's shelf can't make up one more of its
  deals, unless its own line is `final`. That leaves out any of its goods that were counted at closing,
  but not the others. Each offer is judged alone, and cargo that landed today isn't on today's shelf.
  That one deal may come out of the reserve.
- When stock is short, every deal on the flyer gets it before any substitute. Among deals, and among
  substitutes, offers that have started get it first, then those of earlier weeks, and then those
  drafted first. No offer is cut to restore another, and a new draft can't take what a substitute holds.
- A day that an offer lost or had limited is put back only when stock covers all that was published
  for it. A substitute needs stock for half of its demand to get a day, and ignores the draft's limit.
- A deal or a substitute that would be cut below half gives up those days for the first lost day that
  can run at half, if there is one. For a deal, that too comes before any substitute (rules 14 and 15).
- What a cut leaves over puts back whole days, earliest first. If that would raise a day's limit, each
  day gets as much as fits of the limit that it had instead.
- An offer has started once a day has opened with it on sale, even if it was then stopped.
- No offer loses a substitute's day so that another can come back, unless it gets its deal for that
  day, or the other would be cut below half.
- Once a day has opened, its offers' units count as sold, even if an offer is then stopped, until a
  `final` report of its deals says otherwise. If today's shelf is short of a product, every offer
  that's still selling it stops for the day.
- A notice keeps the prices that it was posted with. A day that's reopened by a clock that's put right
  takes the offer's latest prices, with a notice.
- A correction of prices with several faults gets the first of 403, 404, `offer_over` and 400. A price
  that's null is taken as left out.
- A withdrawn offer never comes back, and still counts toward its flyer's 100.
- A draft's `daily_limit` must be below its extra demand. Usual sales are still counted in full.
- While nothing can be saved, as with a full disk, shoppers still get the flyer with that day's
  redraft. If the whole day goes unsaved, its notices are lost.
- On days that were never saved, as when the server was down, offers are taken to have run as the
  flyer had them. Whatever that day's redraft would have put on sale counts as sold too.
