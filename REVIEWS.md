# Reviews

## 2027-01-09, of commit 3eb0336
One bug was found, in the fit.

### Bug: a wrong survey that ends a long period stays in the factors, though the next survey undoes it
**Input.** A new site has the clay Till (usual factors, 1.3 and 0.9), the excavation Hill (design 100,000) and the fill Ramp (design 90,000, forbids nothing), so it balances exactly. Each row's loads go from Hill to Ramp, and Ramp is then surveyed. Hill never is. Every ticket is right, and so is every survey but the first.

| Loose m³ hauled since the last survey | Ramp's survey |
|-|-|
| 13,000 | **10,800**, which should be 9,000 |
| 2,600 | 10,800 |
| 2,600 | 12,600 |
| 2,600 | 14,400 |
| 2,600 | 16,200 |

**Right answer.** A compaction of 0.9 and `balanced`, with the first two periods used together. NOTES.md says that a period outside the limits is left out "unless others make up for it", "as they do after a survey that was too high or too low". The first period is 1,800 over, the second is exactly 1,800 under, and the other three each give exactly 0.9.

**What it did.** The second period has `used_in_fit: false` and the first has `true`, so half of the error is kept. The compaction is 1.0111, and the forecast says to **dispose of 11,713 m³**, with `warnings: []`. One more right period of the same size turns it to 0.9 and `balanced`.

It's the same in these, which were each run too, and none had a warning:
- With 7,200 as the first survey, the compaction is 0.7889, and it says to buy 9,110 m³.
- With both areas surveyed rightly after the same loads, but Hill's first survey 12,000 for 10,000, the swell is 1.1571, and it says to buy 8,036 m³.
- With both surveyed after periods of 1,000, 1,000, 10,000, 1,000, 1,000 and 1,000 bank m³, and Ramp's third survey 12,800 for 10,800, it says to dispose of 14,948 m³.

In each, the wrong survey ends a period that has most of the area's work so far, as when the first flight is late or flights were missed.

### For the owner to decide
README.md or NOTES.md names each of these, but they could hurt a user. Each was seen.
1. **Flying again can hide a doubtful survey.** On the site above, with right surveys up to 9,000, a survey of 19,000 gives a false surplus of 14,444 m³ and a warning. If the next flight repeats that figure, the surplus stays and the warning goes.
2. **An area that was begun before its records can mislead with no warning.** If Ramp already held 1,500 m³, and is first surveyed at 10,500 after 13,000 loose, the compaction is 1.0471. The site then shows a surplus of 18,299 m³.
3. **Changing a tip's fee lifts its ban if `forbids` is left out.** A load of contaminated soil that had been refused was then accepted. A fill can't lose its ban that way. A `PUT` of a material without `estimate` likewise goes back to the type's usual factors.
4. **Two drivers' accounts can enter one ticket,** and it's counted twice. The engineer's list then has two loads for one line of a bill.
5. **A hauler sees no `cost`,** although the ticket says "wherever it's shown". That's the open question in NOTES.md. Keeping it from them seems right, since one load's cost gives away the rate.
6. **Staff can read any site's prices** by taking an engineer's token, which also locks that engineer out.
7. **Orders can exceed a supplier's loose stock by rounding.** Ten fills of 20 m³ ordered 290 m³ of clay from a stock of 289.

### What else was tried, with no bug found
- 400 random sites against a separate model in exact fractions: which trips are allowed, totals, periods with ties and voids, 3,331 loads' distances and costs in pages of three, and the priced plan's three aims and its bound.
- Odd names, numbers, times, fees, filters and cursors, and an empty site.
- Strangers, rivals, leavers and each job, other sites' ids, and reused idempotency keys.
- Races between two copies, 100 times each: a load against a new ban, a new type or a deletion, one ticket four times, and two engineers removing each other. Also killing a copy during 3,000 loads and retrying them all, which counted each once.
- A million loads into one fill, from one excavation and from 50, with 99,900 surveys of that fill. Reports took under 2 s, a page of loads up to 0.15 s, a search by ticket 0.3 s, and changing the fill's ban or the material's type 2.4 s. Plans for 500 areas, with ties and at the largest volumes and distances, took about 0.1 s.
