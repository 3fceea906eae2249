# Notes

## Open questions about the spec
- **Is "the supplied margin" a margin around the class boundaries?** It's taken to be one, and not the profit margin. It has a size in percentage points, and one in weeks for the tests of new and dead stock.
- **Should a product that's only stocked in its season be ranked as if it sold all year?** Today it is. Its empty weeks can't count as weeks without demand, and the data doesn't say which of them were planned.
- **Do promotions earn less per unit?** There's one margin for a product, so promotion sales count toward contribution at that margin.

## Rules that must always hold
1. Every stocked product has exactly one class in each warehouse.
2. A week with nothing on the shelf never counts as a week without demand.
3. A sale under a replaced code counts once, toward its successor.
4. A class changes only after clearing the supplied margin.
5. A product that has sold lately is never called dead.
6. A product never ranks behind one that earns less, and products that earn the same rank the same.
7. The distance to the next boundary is how far the measure really has to move.
