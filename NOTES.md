# Notes

## Open questions
- **Where do travel times come from?** SPEC.md supplies only locations, so a trip is the distance
  over the Earth's surface, times a detour factor, at a fixed speed. Rivers, highways and buses
  aren't seen.
- **What is the travel limit?** SPEC.md gives none. Households with a car drive and the others walk,
  each for less than 20 minutes unless an option says otherwise.
- **What is need measured in?** Parcels a week, the same as supply.
- **Should stops be chosen together?** Each is scored as the only addition to today's pantries, with
  a supply of its own. Two stops near each other can both rank high for the same unmet need.

## Rules that must always hold
1. A pantry that anyone can reach gives out exactly its supply, in whole parcels.
2. Nobody is credited with a pantry beyond their travel limit. Households without a car get nothing
   from a pantry that takes a car to reach.
3. Rounding is fair: what a group gets from a pantry is within a parcel of its share.
4. Stops are ranked by the unmet need that they remove, and no stop is lost from the ranking.
5. A stop never removes more need than it has parcels, or than is unmet.
6. Scores agree with a plain version of the calculation, within a tolerance.
