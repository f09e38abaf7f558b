# Notes

## Rules that must always hold
1. A live load goes from an excavation, a stockpile or a supplier to a fill, a tip or another stockpile of its own material. No soil is recorded into, or suggested for, a fill or a tip that forbids its type, even by way of a stockpile.
2. A tip's ban changes only when its engineer sends `forbids`.
3. Soil that goes through a stockpile is excavated once and hauled twice.
4. A haul ticket is never counted twice for one hauler's account.
5. Each load is in exactly one survey period at its source and one at its destination, in whatever order loads and surveys are entered.
6. A report shows its site as it was at one moment, whatever is entered or voided meanwhile.
7. Where an area's other records are exactly right, and each of its materials has three other periods to itself, the two periods around one wrong survey are both used or both left out, and right periods never make up for lost tickets. That's so whatever the periods' sizes, and however poor the estimates. An area's latest survey has no closed period after it, so the one that it ends is used if some soil could explain it, until a later survey shows otherwise.
8. The plan neither loses nor invents soil. What a source has left is hauled or disposed of, and what a fill lacks is hauled or bought. In compacted volume, a fill's orders and `unsourced_m3` add up to what it must buy, and a supplier's orders never exceed what it has left.
9. Nothing is bought for a fill while soil that it would take is disposed of.
10. Every area and material that meets a warning's rule is listed in the forecast, once for each rule, and no other is. So while the factors stay the same, a repeat that's flown after an area's other surveys neither raises nor clears a `doubtful_survey`.
11. Warnings change no figure in any report. Prices change no warning, and no report but the forecast.
12. Any `cost` that a load shows follows from its `loose_m3`, its `distance_m` and the present prices. That `distance_m` is the one that the forecast shows between the same two areas.
13. Only a site's members see it, and each does only their own job on it. Only its engineers see its prices, stocks and rate, or a load's `cost`.
14. Only the present `ADMIN_TOKEN` signs in as the admin.

## Other rules

### Access
- The admin sees a site only as a member of it.
- A member who sends a bad query gets 400, even on a route that their job may not use. Anyone else still gets 404.
- A member who asks for a token for the admin gets 403, as for any account.
- No reply tells a hauler what a rival carried or a surveyor measured, or a surveyor what was carried. But ids are consecutive across all sites, so their gaps show how many entries others have made.
- No member's use is limited, so a hauler or a surveyor can use up a site's limit for good.
- A write that's repeated with its `idempotency-key` gets its first reply, even if its engineer has since been given another job. That shows only the prices or the rate that the request itself has. A repeated load's reply has the `distance_m` that it had then.

### Records
- A ticket has no spaces, and its case is ignored. `42` and `0042` are two tickets.
- A load is at most 1,000 m³, and an area's design or survey at most 100,000,000 m³.
- A load's material is its source's, so each layer of a cut is its own excavation.
- Bought soil is recorded as loads from a supplier, and dumped soil as loads to a tip.
- A load of forbidden soil is refused even if it was really tipped. The soil has to be taken off again, and recorded to where it ends up.
- Soil doesn't settle in a stockpile, which is measured in the same loose volume as a truck.
- A load or a survey may be entered late, and every report then takes it into account.
- A load that moves at the instant of a survey is in the period that the survey ends.
- A load may overdraw a stockpile or take an area past its design, since tickets come out of order. What remains then shows as negative, and the forecast takes it as nothing.

### The fit
- Swell is 0.9 to 2, and compaction 0.6 to 1.5. Some soil could explain a period if it implies a factor within those limits, or exactly at one. The fitted factors are the best ones within them.
- The engineer's estimate of a factor counts as much as 200 bank m³ of measurements.
- A period that's left out has `used_in_fit: false`. Its survey still counts for progress.
- A period's misfit is measured against the area's other periods, and not against the estimates. A material that has at least three periods to itself goes by their median, if that explains the area clearly better than one median by volume for all materials. Otherwise that one is used.
- Other periods make up for one if they cancel more than half of its misfit. They can be up to four periods before and after it, and a pause with no loads counts as one. They are then used or left out together with it.
- An area starts from nothing, unless it was surveyed before its first load. Those surveys are its baseline, and make up for nothing.
- The baseline may be wrong, so the period after it is left out if its misfit is over ten times every other period's, and each of its materials has three others to itself. A shorter period's misfit, and its rounding to 0.01 m³, are first scaled up to its size.
- A survey has no stated accuracy, so errors that are comparable to the work between flights can be taken for lost tickets, and may bias a factor.

### The plan and its prices
- The forecast assumes that every excavation is dug to its design and every stockpile is cleared. It suggests hauls only to fills, and goes by each area's latest live survey, even a repeat or one that it warns of.
- With a rate, trips are compared by the whole metres that their lines show. Without one, a fraction of a metre counts too.
- The same records always give the same plan.
- A source's spare soil all goes to one tip, which is the one with the lowest id if several cost the same. A fill's orders are listed by supplier id.
- A supplier's live loads count against its stock wherever they went, and even if they're from before the stock was entered. The stock makes no difference to a load's `cost`.
- A rate can be changed, but not taken away. Until a site has one, even a voided load has no `cost`.
- A load from a supplier straight to a tip costs both the price and the fee. A price or a fee of 0 isn't a missing one.
- A load's `distance_m` and `cost` go by its areas and its material as they are now. A voided load keeps its `distance_m`.

### Warnings
- A survey may be doubted whether or not the fit used its period. The fifth that it's allowed is of its period's `expected_change_m3`, ignoring the sign.
- A repeat that's entered late, between two other surveys, is what the later one is then measured from. That can move its figure by up to 250 m³, and so raise or clear its warning.
- Warnings list areas by id, with a pile's survey before its overdraft, and then materials by id, with swell before compaction.
