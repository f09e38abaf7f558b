# Notes

## Open questions
The spec is a brief, so these were decided here. The owner may want them otherwise.

- **What if a truck really tips forbidden soil on a fill?** The load is refused. The soil has to be taken off again, and recorded to where it ends up.
- **Can one excavation yield several materials?** No. An excavation, a stockpile and a supplier each have one material, and a load's material is its source's. Enter each layer of a cut as its own excavation. A fill can take many materials.
- **How is bought or dumped soil recorded?** The spec names only excavations, stockpiles and embankments, but the estimate would never fall as soil was bought or dumped. So there are also suppliers and tips.
- **Which period has a load that moves at the very instant of a survey?** The one that the survey ends.
- **Does soil settle in a stockpile?** It's taken not to: a pile is measured in the same loose volume as a truck.

## Rules that must always hold
1. No soil is recorded into, or suggested for, a fill that forbids its type, even by way of a stockpile.
2. Soil that goes through a stockpile is excavated once and hauled twice.
3. Each load is in exactly one survey period at its source and one at its destination, in whatever order loads and surveys are entered.
4. A haul ticket is never counted twice.
5. The plan neither loses nor invents soil: what a source has left is hauled or disposed of, and what a fill lacks is hauled or bought.
6. I'm never told to buy soil for a fill while I dispose of soil that it would take.
7. Only a site's members see it, and each does only their own job on it.
