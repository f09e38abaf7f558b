# Notes

## Rules that must always hold
1. No soil is recorded into, or suggested for, a fill or a tip that forbids its type, even by way of a stockpile.
2. Soil that goes through a stockpile is excavated once and hauled twice.
3. Each load is in exactly one survey period at its source and one at its destination, in whatever order loads and surveys are entered.
4. A haul ticket is never counted twice for one hauler's account.
5. The plan neither loses nor invents soil: what a source has left is hauled or disposed of, and what a fill lacks is hauled or bought.
6. I'm never told to buy soil for a fill while I dispose of soil that it would take.
7. Only a site's members see it, and each does only their own job on it.
8. A live load goes from an excavation, a stockpile or a supplier to a fill, a tip or another stockpile of its own material.
9. A report shows its site as it was at one moment, whatever is entered or voided meanwhile.
10. Every area and material that meets a warning's rule is listed in the forecast, once for each rule, and no other is.
11. Warnings change no figure in any report.
12. Only the present `ADMIN_TOKEN` signs in as the admin.
13. In compacted volume, a fill's orders and `unsourced_m3` add up to what it must buy, and a supplier's orders never exceed what it has left.
14. Only a site's engineers see its prices, stocks and rate, or a load's `cost`, which would give them away.
15. Prices change no warning, and no report but the forecast.
16. Any `cost` that a load shows follows from its `loose_m3`, its `distance_m` and the present prices.
17. A load and a line of the forecast between the same two areas show the same `distance_m`.
18. Where an area's other records are right, and each of its materials has three other periods to itself, the two periods around one wrong survey are both used or both left out, and right periods never make up for lost tickets. That's so whatever the periods' sizes, and however poor the estimates.
19. A tip's ban changes only when its engineer sends `forbids`.
20. A repeat that's flown after an area's other surveys neither raises nor clears a `doubtful_survey` warning, while the factors stay the same.

## Other rules
- An engineer can't change or remove their own membership, so a site always has one. The admin sees a site only as a member of it.
- Staff are trusted with every site, since they can give themselves a token for any account but the admin's.
- Staff who ask for a token for the admin get 409 `admin_token`, as the admin does. A member gets 403, as for any account.
- A member who sends a bad query gets 400, even on a route that their job may not use. Anyone else still gets 404.
- No member's use is limited. A hauler or a surveyor can use up a site's limit for good, since voided entries count, and an engineer's reports can hold up other sites.
- Ids are consecutive across all sites, so a hauler may estimate from the gaps how many loads others have entered.
- A ticket is unique among one hauler account's live loads on a site, ignoring case. It has no spaces. There are no firms, so two drivers' accounts can both enter one ticket, and `42` and `0042` are two tickets.
- A load of forbidden soil is refused even if it was really tipped. The soil has to be taken off again, and recorded to where it ends up.
- An excavation, a stockpile and a supplier each have one material, and a load's material is its source's, so each layer of a cut is its own excavation. A fill can take many materials.
- Bought soil is recorded as loads from a supplier, and dumped soil as loads to a tip.
- Soil doesn't settle in a stockpile: a pile is measured in the same loose volume as a truck.
- A load or a survey is dated between 1970 and five minutes from now. Either may be entered late, and every report then takes it into account.
- An area has one live survey at an instant. A load that moves at that instant is in the period that the survey ends.
- An area is taken to start from nothing, and a survey is a baseline only if it was flown before the first load. So an area that's already begun needs one, or it teaches a wrong factor.
- An area's kind and material never change, and it can't be deleted once it has a load or a survey, even a voided one.
- A fill's or a tip's `forbids`, or a material's type, can't be changed so that a live load would be forbidden.
- A load may overdraw a stockpile or take an area past its design, since tickets come out of order. What remains then shows as negative, and the forecast takes it as nothing.
- Swell is 0.9 to 2, and compaction 0.6 to 1.5. A period whose loads and surveys imply a factor outside those is left out of the fit, unless others make up for it, and has `used_in_fit: false`. Its survey still counts for progress. One that's exactly at a limit is used, and the fitted factors are the best ones within the limits.
- Others make up for a period if they cancel more than half of its error, as they do after a survey that was too high or too low. They can be up to four periods before and after it, and a pause with no loads counts as one. These periods are then used or left out as a whole. The surveys before an area's first load are only its baseline.
- The period after a baseline is left out if its error is over ten times every other period's, and each of its materials has three others to itself, since the baseline may be wrong. A shorter period's error, and its rounding to 0.01 m³, are first scaled up to its size.
- The period that an area's latest survey ends is used if some soil could explain it, even if that survey is wrong, until a later survey shows otherwise.
- A period's error is measured against the area's other periods, and not against the estimates. A material that has at least three periods to itself goes by their median, if that explains the area's periods clearly better than one median by volume for all materials. Otherwise that one is used.
- A survey has no stated accuracy. Errors that are comparable to the work between flights can't always be told from lost tickets, and may bias a factor.
- The engineer's estimate of a factor counts as much as 200 bank m³ of measurements.
- The forecast assumes that every excavation is dug to its design and every stockpile is cleared. It's in whole cubic metres, each rounded by itself, and suggests hauls only to fills.
- A rate can be changed, but not taken away. A `PUT` of an area replaces all of it, so a tip's `fees`, or a supplier's `price` or `stock_m3`, is removed if it's left out.
- A write that's repeated with its `idempotency-key` gets its first reply, even if its engineer has since been given another job. That shows only the prices or the rate that the request itself has. A repeated load's reply has the `distance_m` that it had then, even if an area has since been moved.
- A load from a supplier straight to a tip costs both the price and the fee, and its `cost` is null if either is missing. Until the site has a rate, even a voided load has no `cost`.
- A supplier's live loads count against its stock wherever they went, and even if they're from before the stock was entered.
- With a rate, trips are compared by the whole metres that their lines show. Without one, a fraction of a metre counts too.
- A source's spare soil all goes to one tip, which is the one with the lowest id if several cost the same.
- Each order's loose volume is rounded by itself, so a supplier's orders can add up to a little more loose volume than it has left, by about half a cubic metre each.
- The forecast goes by each area's latest live survey, even one that it warns of.
- It warns of an area's latest live survey that isn't a repeat, if its period's `unexplained_m3` is more than 250 m³ and more than a fifth of its `expected_change_m3`, ignoring both signs, whether or not the fit used the period. An area's first live survey isn't doubted if its period has no loads.
- A repeat that's entered late, between two other surveys, is what the later one is then measured from. That can move its figure by up to 250 m³, and so raise or clear its warning.
- It warns of a stockpile whose volume now is below zero, and of a fitted factor that differs from its estimate by more than a fifth of the estimate. A value exactly at a threshold gives no warning.
- Warnings list areas by id, with a pile's survey before its overdraft, and then materials by id, with swell before compaction.
- A load is at most 1,000 m³, and an area's design or survey at most 100,000,000 m³.
