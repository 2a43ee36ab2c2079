# Notes

## Open questions about the spec
- **Is "about 95%" 95% or 95.45%?** It's taken as 95.45%, with factors to two decimal places, as in the tables that labs work from (GUM G.2, EA-4/02). So the factor for infinite degrees of freedom is 2.00, and not 1.96.
- **What about a contribution of zero?** If the only finite degrees of freedom belong to one, the formula gives infinity, which the spec forbids. So a standard uncertainty or a sensitivity of zero is refused, and the lab leaves that row out.
- **Who uploads certificates?** Many labs cite one standard, so the accreditation body keeps one register of them, and only it uploads. A lab's quality managers enter its lines, including each accredited claim.
- **Does "now exceed" mean "newly exceed"?** The mail has every recomputed line that exceeds its claim, and marks those that already did. If none does, there's no mail.
- **Can a certificate have several points?** It has one standard uncertainty. An instrument that's certified at several points is registered as one standard for each.

## Rules that must always hold
1. My effective degrees of freedom are rounded down, never up, and are infinite only when every contribution's are.
2. Fewer degrees of freedom never get a smaller coverage factor.
3. My line is flagged exactly when its expanded uncertainty, rounded up to two significant digits, exceeds its accredited claim.
4. A new certificate recomputes every budget that cites it, even if the server crashes, and every other line keeps its result.
5. My recheck doesn't wait for another lab's thousand lines.
6. I'm mailed my lab's lines that exceed their claim, and nobody but its current quality managers sees or changes its lines.
