# Notes

## Open questions about the spec
- **Where does 12AA go?** The spec only shows suffixes of one letter. Longer ones sort as in a dictionary, so 12A < 12AA < 12B, as for a scene put in between those two. A production that goes on from 12Z to 12AA would want shorter suffixes first.
- **Does a search see takes that aren't circled?** It doesn't, since "only those count". A supervisor reads such a take's notes from the take itself.
- **Is it a disagreement if takes give one prop to different people?** It is, since that cut would jump. So one name means one prop in a scene, and two glasses need two names.
- **Does a take disagree by saying nothing?** It doesn't. Only takes with a note on that subject at that line are compared.
- **May one take have two values at a line?** It may, as when the glass changes hands during the line. Both are reported, and the takes disagree unless each of them has both.

## Rules that must always hold
1. An answer never draws on a take that isn't circled.
2. When circled takes that cover a line disagree, every differing value is reported with its takes, and none is silently chosen.
3. A note on lines a to b covers line n exactly when a ≤ n ≤ b.
4. Scene labels sort by number and then by suffix, so 12 < 12A < 12B < 13, and the order is total and consistent with equality.
5. Only signed-in crew see anything, and only supervisors and admins change the log.
6. Each note and each query carries the member who made it.
