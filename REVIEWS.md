# Reviews

## 2027-01-09, of commit 3eb0336
One bug was found, in the fit.

### Bug: a wrong survey that ends a long period stays in the factors, though the next survey undoes it
**Input.** A new site has the clay Till (usual factors, 1.3 and 0.9), the excavation Hill (design 100,000) and the fill Ramp (design 90,000, forbids nothing), so it balances exactly. Each row's loads go from Hill to Ramp, and Ramp is then surveyed. Hill never is. Every ticket is right, and so is every survey but the first.

| Loose m³ hauled since the last survey | Ramp's survey |
|-|-|
| 13,000 | **10,800**, which should be 9,000 |
| 2,600 | 10,800 |
| 2,600 | 12,600 |
| 2,600 | 14,400 |
| 2,600 | 16,200 |

**Right answer.** A compaction of 0.9 and `balanced`, with the first two periods used together. NOTES.md says that a period outside the limits is left out "unless others make up for it", "as they do after a survey that was too high or too low". The first period is 1,800 over, the second is exactly 1,800 under, and the other three each give exactly 0.9.

**What it did.** The second period has `used_in_fit: false` and the first has `true`, so half of the error is kept. The compaction is 1.0111, and the forecast says to **dispose of 11,713 m³**, with `warnings: []`. One more right period of the same size turns it to 0.9 and `balanced`.

It's the same in these, which were each run too, and none had a warning:
- With 7,200 as the first survey, the compaction is 0.7889, and it says to buy 9,110 m³.
- With both areas surveyed rightly after the same loads, but Hill's first survey 12,000 for 10,000, the swell is 1.1571, and it says to buy 8,036 m³.
- With both surveyed after periods of 1,000, 1,000, 10,000, 1,000, 1,000 and 1,000 bank m³, and Ramp's third survey 12,800 for 10,800, it says to dispose of 14,948 m³.

In each, the wrong survey ends a period that has most of the area's work so far, as when the first flight is late or flights were missed.

### For the owner to decide
README.md or NOTES.md names each of these, but they could hurt a user. Each was seen.
1. **Flying again can hide a doubtful survey.** On the site above, with right surveys up to 9,000, a survey of 19,000 gives a false surplus of 14,444 m³ and a warning. If the next flight repeats that figure, the surplus stays and the warning goes.
2. **An area that was begun before its records can mislead with no warning.** If Ramp already held 1,500 m³, and is first surveyed at 10,500 after 13,000 loose, the compaction is 1.0471. The site then shows a surplus of 18,299 m³.
3. **Changing a tip's fee lifts its ban if `forbids` is left out.** A load of contaminated soil that had been refused was then accepted. A fill can't lose its ban that way. A `PUT` of a material without `estimate` likewise goes back to the type's usual factors.
4. **Two drivers' accounts can enter one ticket,** and it's counted twice. The engineer's list then has two loads for one line of a bill.
5. **A hauler sees no `cost`,** although the ticket says "wherever it's shown". That's the open question in NOTES.md. Keeping it from them seems right, since one load's cost gives away the rate.
6. **Staff can read any site's prices** by taking an engineer's token, which also locks that engineer out.
7. **Orders can exceed a supplier's loose stock by rounding.** Ten fills of 20 m³ ordered 290 m³ of clay from a stock of 289.

### What else was tried, with no bug found
- 400 random sites against a separate model in exact fractions: which trips are allowed, totals, periods with ties and voids, 3,331 loads' distances and costs in pages of three, and the priced plan's three aims and its bound.
- Odd names, numbers, times, fees, filters and cursors, and an empty site.
- Strangers, rivals, leavers and each job, other sites' ids, and reused idempotency keys.
- Races between two copies, 100 times each: a load against a new ban, a new type or a deletion, one ticket four times, and two engineers removing each other. Also killing a copy during 3,000 loads and retrying them all, which counted each once.
- A million loads into one fill, from one excavation and from 50, with 99,900 surveys of that fill. Reports took under 2 s, a page of loads up to 0.15 s, a search by ticket 0.3 s, and changing the fill's ban or the material's type 2.4 s. Plans for 500 areas, with ties and at the largest volumes and distances, took about 0.1 s.

## 2027-01-09, of commit b826a52
This looked where the review above didn't. One more bug was found, also in the fit. The one above is still there.

### Bug: in a fill of two materials, right periods are taken to make up for lost tickets
**Input.** A new site has the clay Till and the rock Stone, both with their usual factors. Hill (Till) and Crag (Stone) are excavations with a design of 100,000 each, and Ramp is a fill (design 200,000, forbids nothing). Stone really packs to 1.1, and not the usual 1.3, which is what the service is there to learn. The other factors are as estimated, so the site balances exactly. Each row's loads go to Ramp, and all three areas are then surveyed. Every survey is right, and only the second period's tickets are missing.

| Loose m³ ticketed since the last survey | Hill | Crag | Ramp |
|-|-|-|-|
| 26,000 from Hill | 20,000 | 0 | 18,000 |
| **None,** though 2,600 came from Hill | 22,000 | 0 | 19,800 |
| 6,200 from Crag | 22,000 | 4,000 | 24,200 |
| 6,200 from Crag | 22,000 | 8,000 | 28,600 |
| 6,200 from Crag | 22,000 | 12,000 | 33,000 |

**Right answer.** Ramp's second period has `used_in_fit: false`, Stone's compaction is 1.1033, and the surplus is 407 m³. Those are the figures when no ticket is lost, and they're off the truth only by the estimate's weight. NOTES.md says that a period which no factor could explain is left out unless others "cancel more than half of its error". Ramp grew by 1,800 with no loads, and the three periods after it have no error to cancel that with: each gives exactly 1.1.

**What it did.** That period has `used_in_fit: true`, so the lost clay is counted as rock. Stone's compaction is 1.2508, and the forecast says to **dispose of 16,444 m³**, with `warnings: []`. Ten more right periods of clay change nothing. Four more of rock do put it right, and so does giving Stone an `estimate` of 1.1 from the start.

These were each run too, on the same site and with no warning:
- With half of the second period's tickets entered, it says to dispose of 8,387 m³.
- If Stone really packs to 1.2, Ramp's design is 210,000 and only 1,300 loose is lost, it says to dispose of 8,064 m³, where 182 is right.
- Rock's own tickets can be the lost ones. After the first row, take five periods of rock, of 3,100, 3,100, 1,550, 3,100 and 3,100 loose, with half of the third's tickets lost. That one implies a compaction of 2.2, but is used, and it says to dispose of 8,189 m³.
- It also fails the other way, and misses a period that does make up for another. After the first row, take four periods of rock, of 7,750, 1,550, 7,750 and 7,750 loose, all ticketed, with Ramp's second survey 24,500 for 23,500. The period that's 1,000 over is used, and the next, which is exactly 1,000 under, is left out. It says to dispose of 7,623 m³, where 295 is right.

**One more input for the first review's bug:** flying again, as README.md advises, doesn't cure it. After its first row, a right survey of 9,000 with no loads between is left out of the fit, and is the one that's warned of. The compaction is 1.0765, and it says to dispose of 19,183 m³.

### For the owner to decide
These go on from the list above. Each was seen.

8. **A small survey error can swing a material that has only been a small part of a mix.** Two excavations, of clay and of sand, have a design of 200,000 each, and balance a fill of 364,000. Three periods each bring it 65,000 loose of clay, and the second also 2,240 of sand. Its surveys are 45,000, **92,840** for 91,840, and 136,840. Though the error is 1%, and the next survey undoes it, sand's compaction goes from 0.92 to 1.0746. The forecast shows a surplus of 31,784 m³, unwarned. That's what least squares gives, but nothing says how little that factor rests on: its evidence shows as all 2,240 m³.
9. **Following the plan can overdraw a stockpile.** A pile of 102 m³ of clay gets a suggested haul of 103. Entering that gives an `overdrawn_stockpile` warning. Rounding also turns an exact balance into a `shortfall`: of 5 m³, for ten clay excavations of 1,005 and a fill of 9,045.
10. **A misspelt or empty filter lists everything.** `GET /loads?tiket=N9` and `?ticket=` each gave all of the site's loads, so a script that takes the first item checks a bill against the wrong load. A misspelt field in a body is refused.
11. **One site's reports hold up another's haulers.** Twenty forecasts at once on a full site took 1.2 GB, and delayed a load on another site by 6 s. Eight at once delayed it by 0.1 s.
12. **A full site's report can time out until Postgres has its statistics,** as README.md warns. Just after a million loads were put into a new database in SQL, `/totals` gave 504 after 30 s. The next report took 2.4 s.

### What else was tried, with no bug found
- Sixteen bad writes in plain SQL, such as reviving a forbidden load or changing a pile's material, were all refused. So was a new ban while another program's load was uncommitted.
- Cutting the database's connections 132 times during 3,000 loads, with retries, counted each load once. A stalled upload doesn't hold up its site.
- `pg_dump` and `pg_restore` gave the same reports and lists, and the database's rules still held.
- Three sites of a million loads in one database, and then a new site of 280,000 that Postgres had no statistics for. Reports took up to 2 s, and a page or a search up to 0.4 s. A full site whose loads were entered in random order, with 50 materials in each fill, took up to 2.5 s.
- Plans for 490 areas along a road, with 50 different factors and 40 suppliers, took up to 0.3 s.
- README.md's example gives what it shows. Also repeated keys in JSON, null and empty fees, and one instant written in two time zones or to under a microsecond.
