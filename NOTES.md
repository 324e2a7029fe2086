# Notes

## Open questions about the spec
- **When does ownership pass?** Taken as the moment that the source asks for its handover record to be saved, since that save may land even if it's never confirmed. Abort is refused from then on. If the destination dies just then, requests are held until it's back.
- **What is the budget measured in?** Taken as keys and bytes, which the remainder has to fit, and a time after which a freeze is given up.
- **What happens when the passes don't converge?** The package says so and keeps copying. Whether to slow the writers, raise the budget or abort is left to the user.

## Rules that must always hold
1. The two sides never accept writes for the same key at once.
2. At handover the destination holds exactly the source's data, including deletions.
3. The freeze begins only when the remainder fits the user's budget.
4. Abort is refused after ownership passes. Before that it always works, and the source serves again at once.
5. A crash of either side, or a message that's lost, late or repeated, breaks none of these rules.
6. A request is never sent back and forth between the two sides.
7. The destination's data outside the range is never touched.
