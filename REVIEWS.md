# Reviews

Bugs 1, 3, 5, 6 and 7 below have since been fixed. README.md gives bugs 2 and 4 as limits.

## 2027-01-09, at 36fba1c

I ran the built server over HTTP, and restarted it with its clock shifted to change the day. I tried
odd prices, dates and text, each role and a stranger, repeats with and without a key, eight landings
at once, kills, a second server on the same data, a journal cut short, and outages at the limits.
I also played 120 random stores of 150 steps, with flights, reports, prices, missed days and wrong
clocks. None of those got a 5xx, showed an uncovered offer or a stale price from today on, changed a
past day, or changed an offer without a notice. I didn't try a full disk.

Unless a case says otherwise, it starts on a new store on Friday 15 January 2027, and offers are for
the week of the 18th. A deal takes one of each of its goods, with an extra demand of 10, and products
have no usual sales or reserve.

### Bugs, worst first

**1. A shortage of the substitute's goods cuts the deal, though the deal's stock hasn't changed.**
- Input: Flour has no stock, and 70 on a flight due on the 17th. Rice is counted at 200. Publish
  Flour, with Rice as its substitute. Change the flight to the 23rd, with 9 bags. The flyer rightly
  has Rice from Monday to Saturday, and Flour on Sunday with a limit of 9. Now count the rice as 200
  that expire on the 22nd.
- Right: Rice loses Saturday, and Sunday keeps its 9 bags of flour. They're still covered, and
  nothing else wants them. NOTES.md says that no offer is cut to supply a substitute.
- Seen: "Stock is lower than we need … Sat 23 Jan to Sun 24 Jan: not on offer", while the projection
  has all 9 bags unsold. Counting the rice as 200 with no date then gives Sunday to Rice, so the
  advertised flour is never sold.
- If the rice is instead counted at 30, Sunday's limit of *flour* falls from 9 to 5. It stays at 5
  when the rice is counted at 200 again.

**2. After an outage, a store at its limits saves nothing for as long as a clerk keeps retrying.**
This needs an unusually full store. One with 400 offers and 20,000 products, those on offer having 50
lots each, caught up on 30 days in 8 s.
- Input: on Monday the 11th, 15 products each have 200 lots of 1,000,000, and 50 more on a flight in
  60 days. Fish has none, and 50 such lots on a flight due on the 12th. Publish 100 offers in each
  open week: seven of the products and fish, with the other eight as the substitute, and extra
  demands of 15,000. Stop the server, start it on the 20th, and send a count until it's saved.
- Right: the store catches up once, and then takes counts and shows the flyer. All of this is within
  README.md's limits, where the longest wait is twenty seconds.
- Seen: ten counts in a row got 503 after 30 s each. After those five minutes `GET /flyer` got 504,
  and `/healthz` still said 200. The same happened after 14 and 30 days. Left with no requests for
  five and a half minutes, it recovered.

**3. An offer that's stopped on its first day loses its place in the queue for stock.**
- Input: flour is counted at 140 and oil at 70. Draft Bannock (flour and oil) and then Flour, and
  publish both. On Monday at 14:00, report 4 deals of Bannock. Count the oil at 0 and then at 66, so
  that Bannock loses only Monday. Count the flour at 76, which is enough for one offer's other days.
- Right: Bannock keeps Tuesday to Sunday, as it does without the two counts of oil. Both offers have
  started, so by NOTES.md the one that was drafted first gets the stock.
- Seen: Bannock loses all of its days, and Flour keeps all of its own.

**4. A clock that runs ahead and is put right sets today's deals aside twice.**
- Input: flour is counted at 15, and an offer is published for Monday alone. On Monday,
  `on_offer_today` is 10, and Tuesday opens with 5. Restart with the clock on the 23rd, and again with
  it back on Monday. Each time, save some other product.
- Right: nothing changes. Flour wasn't touched meanwhile and none was written off, so the losses that
  NOTES.md allows don't apply.
- Seen: the store still has 15, but the offer gets a limit of 5, `on_offer_today` is 15, and Tuesday
  opens with none.

### For the owner to decide

README.md or NOTES.md names each of these gaps. I tried them, and each could hurt someone.

- **Cargo that comes early can be counted twice.** Count its 70 bags the day before it's due, and then
  mark the landing. The books have 140, and 20 a day is published for the whole week, with no warning.
- **A landing that's marked late overstates the stock.** Flour sells 10 a day. A flight of 170 that's
  marked four days late puts all 170 on the books.
- **A delay after publishing can leave the town with none.** On the 11th, flour has 150, sells 3 a day
  and has a reserve of 10. Its flight slips from 25 January to 12 February. The offer stays whole,
  with no notice, and the shelf is bare from 7 to 12 February. Without the offer it wouldn't be.
- **A substitute ignores the wait for its own plane.** With the same figures for rice, it goes on sale
  all week and leaves the same six bare days. A draft would have been cut (rule 9).
- **An offer with no limit is still advertised with only the reserve left.** With 5 bags and a reserve
  of 5, it's on today's flyer, so the next deal comes out of the reserve. SPEC.md is against that.
- **A mistyped count can cost an offer for good.** An offer of 100 for one day has a limit of 99. A
  count of 0, put right to 99 at once, leaves it off. And a count of 12 for 120 in trading hours
  stops an offer for that day, however soon it's put right.
- **An offer stops with its goods in the store.** With 4 bags left and 450 landed that day, shoppers
  are told that stock is too low.
- **A substitute can stay on with far less than half of its demand.** Once it's on sale, a count of 1
  gives "Rice at 10.00 instead, first 1 sold each day". NOTES.md says that it needs half, but README.md
  lets a published offer be cut lower.
- **A closing report that's sent at 00:05 is refused.** If it had 60 deals for an estimate of 10, the
  books are 50 too high until someone counts, and offers rest on those.
- **Sales can come off twice.** Those between the last report and a count do. So do those of a till
  that sends zeros after a count and then its real totals again: a count of 115 became 110.
- **A clock that's set back by mistake writes stock off twice.** Five days back and forward again took
  flour that sells 5 a day from 75 to 40.

## 2027-01-09, at bbb9fd4

The code is the same as above, so I looked where that review didn't, mostly at what a series of
redrafts does to offers that share goods. Cases start as they do above. I also tried these on the
built server, and found nothing else wrong:
- Data saved in trading hours by the release before each of the last three tickets, opened after a kill.
- A disk that refuses writes and then recovers, by a limit on the size of the server's files.
- Changing passwords, removing clerks, names that differ only in case, misspelled fields and zones,
  and the years 0 and 9999.
- 300 keyed reports over 20,000 products, and repeats of the largest reports and flights.
- 2,000 random stores of up to 60 steps, against a separate model of what's covered. No offer was
  uncovered, and none was cut by added stock, by an idle write, or at a midnight with no late flight.

None of these bugs advertises goods that aren't there. Each leaves shoppers with less than they
should have had.

### Bugs, worst first

**5. Two offers never come back after a delay, if each one's substitute uses the other's goods.**
- Input: flour and rice are counted at 70. Oil and beans have none, and 70 each on a flight due on the
  16th. Publish Bannock (flour and oil, with Rice as its substitute) and Stew (rice and beans, with
  Flour as its substitute). Move the flight to the 25th, and both rightly get their substitutes. Move
  it back to the 16th, and land it that day.
- Right: both deals get all of their days back, as they do if Stew has no substitute. The stock is
  just what they were published on, and README.md says "Days are put back when stock returns".
- Seen: both keep their substitutes through Sunday, with a write on each day. The latest notices still
  say "The freight flight is delayed", and the week ends with all 70 of the oil unsold.

**6. Each cut can halve a limit again, so an offer ends up far below half of its demand.**
- Input: flour is counted at 70 and rice at 200. Publish Flour, with Rice as its substitute. Count
  the flour at 35, then 21, and then 14.
- Right: two days of flour with a limit of 7, and five of Rice, as after a single count of 14.
  README.md says that a cut takes "the longest run of its days on which at least half of its demand
  fits", and a lower limit only "failing that".
- Seen: all seven days say "first 2 sold each day", so eight shoppers in ten waste their trip, and
  Rice is never offered.
- A till's running totals do it too. Reports of 40, 52 and 58 deals on Monday leave a limit of 2 from
  Tuesday to Sunday. One report of 58 leaves two days at 6, and four of Rice.
- So does a draft's own limit. With 35 bags, an extra demand of 20 and a `daily_limit` of 10, the plan
  proposes seven days at 5, though three days at 10 fit.

**7. An advertised deal is cut to supply another offer's substitute, even one that's no longer needed.**
- Input: flour is counted at 10. Rice has none, and 20 on a flight due on the 15th. For Monday alone,
  publish Flour (with Rice as its substitute) and then Pilaf (rice). Count the flour at 0, so that
  Rice stands in. Land the flight with 10 flour and 9 rice.
- Right: Flour comes back, and Pilaf gets a limit of 9, as it does if Flour has no substitute.
  NOTES.md says that no offer is cut "to supply a substitute".
- Seen: Flour comes back, but Pilaf is "not on offer", and the projection has all 9 of the rice unsold.
- It also happens while the substitute is needed. Publish those two for the whole week on 70 flour and
  140 rice. Count the flour at 0 and then the rice at 70: Pilaf loses every day, and the substitute
  keeps all seven. With the counts in the other order, Pilaf keeps every day. NOTES.md also favors
  the offer that was drafted first, so the owner should say which rule wins in this case.

### For the owner to decide

README.md or NOTES.md names each of these gaps, and the list above doesn't have them.

- **A withdrawn offer can stop another.** Two offers share flour on Monday, and one is withdrawn at
  07:00. A count of 19 then stops the other, which needs only 10.
- **A substitute never stands in on the day that a deal is stopped.** After a count of no oil at 07:00,
  Monday is "not on offer", with 200 of the substitute's rice on the shelf.
- **A clock that's a day ahead for a moment costs the rest of the real day.** If anything was saved
  meanwhile, Monday's shoppers get Tuesday's terms as `today`, and Monday's reports get `wrong_day`.
- **With a full disk, an offer can't be taken down.** A count of none and a withdrawal both get 507,
  the flyer still advertises it, and `/healthz` says 200. Nobody can sign in either. After a second
  midnight, a Monday that shoppers were told was off shows as having run.
