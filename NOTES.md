# Notes

## Open questions
The spec is a brief, so these were decided here. The owner may want them otherwise.

- **What if a truck really tips forbidden soil on a fill?** The load is refused. The soil has to be taken off again, and recorded to where it ends up.
- **Can one excavation yield several materials?** No. An excavation, a stockpile and a supplier each have one material, and a load's material is its source's. Enter each layer of a cut as its own excavation. A fill can take many materials.
- **How is bought or dumped soil recorded?** The spec names only excavations, stockpiles and embankments, but the estimate would never fall as soil was bought or dumped. So there are also suppliers and tips.
- **Which period has a load that moves at the very instant of a survey?** The one that the survey ends.
- **Does soil settle in a stockpile?** It's taken not to: a pile is measured in the same loose volume as a truck.
- **May a hauler learn how many loads others have entered?** They can estimate it from the gaps in their own loads' ids, which are consecutive across all sites. Hiding that would take random ids, which would change the API.
- **Should an area's first survey always be a baseline?** It's one only if it comes before the first load. If a fill already held 2,000 m³ and is first surveyed after 4,500 more, its compaction is learned as 1.28 and not 0.9, with no warning. The alternative is to learn nothing until an area's second survey, which delays the first estimate.
- **Should the forecast doubt an area's latest survey?** It doesn't. Typing 9,000 for 900 turns a balanced site into a surplus of 11,700 m³ until that's voided or the area is flown again, and only the area's periods show anything odd. The forecast could list such areas, and overdrawn stockpiles, whose missing tickets also show as surplus.
- **How rough may a survey be?** Where the errors are comparable to the work between flights, they can't always be told from lost tickets. With daily errors of 200 m³ on 350 m³ of work, peat's compaction of 0.7 was learned as 0.73, and weekly flights gave 0.70. Having surveyors state their accuracy would settle it.
- **Is a ticket unique to an account, or to a firm?** To an account, since there are no firms. So two drivers' accounts can both enter one ticket, and `42` and `0042` are two tickets. Making it unique to the site would refuse rivals whose ticket books overlap.
- **Are staff trusted with every site?** In effect, yes. They can give themselves a token for any account, the admin's included, and one for the admin outlasts a change of `ADMIN_TOKEN`. No route lists or removes staff.
- **Should one member's use be limited?** It isn't. A hauler or a surveyor can use up a site's limit for good, since voided entries count, and an engineer's reports can hold up other sites.

## Rules that must always hold
1. No soil is recorded into, or suggested for, a fill that forbids its type, even by way of a stockpile.
2. Soil that goes through a stockpile is excavated once and hauled twice.
3. Each load is in exactly one survey period at its source and one at its destination, in whatever order loads and surveys are entered.
4. A haul ticket is never counted twice for one hauler's account.
5. The plan neither loses nor invents soil: what a source has left is hauled or disposed of, and what a fill lacks is hauled or bought.
6. I'm never told to buy soil for a fill while I dispose of soil that it would take.
7. Only a site's members see it, and each does only their own job on it.
8. A live load goes from an excavation, a stockpile or a supplier to a fill, a tip or another stockpile of its own material.
9. A report shows its site as it was at one moment, whatever is entered or voided meanwhile.

## Other rules
- An engineer can't change or remove their own membership, so a site always has one. The admin sees a site only as a member of it.
- A ticket is unique among one hauler account's live loads on a site, ignoring case. It has no spaces.
- A load or a survey is dated between 1970 and five minutes from now. Either may be entered late, and every report then takes it into account.
- An area has one live survey at an instant. Before its first survey it's taken to start from nothing, so survey an area that's already begun before recording its first load.
- An area's kind and material never change, and it can't be deleted once it has a load or a survey, even a voided one.
- A fill's `forbids`, or a material's type, can't be changed so that a live load would be forbidden.
- A load may overdraw a stockpile or take an area past its design, since tickets come out of order. What remains then shows as negative, and the forecast takes it as nothing.
- Swell is 0.9 to 2, and compaction 0.6 to 1.5. A period whose loads and surveys imply a factor outside those is left out of the fit, unless others make up for it, and has `used_in_fit: false`. Its survey still counts for progress. One that's exactly at a limit is used, and the fitted factors are the best ones within the limits.
- Others make up for a period if they cancel more than half of its error, as they do after a survey that was too high or too low. They can be up to four periods before and after it, and a pause with no loads counts as one. These periods are then used or left out as a whole. The surveys before an area's first load are only its baseline.
- The engineer's estimate of a factor counts as much as 200 bank m³ of measurements.
- The forecast assumes that every excavation is dug to its design and every stockpile is cleared. It's in whole cubic metres, each rounded by itself, and suggests hauls only to fills.
- A load is at most 1,000 m³, and an area's design or survey at most 100,000,000 m³.
