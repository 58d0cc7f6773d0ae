# Notes

## Open questions about the spec
- **Who fixes the step-down order?** We take the order in which the support departments are listed, and never rearrange it.
- **What if, in that order, everyone that a department serves is already cleared?** Its cost could only go backward, or to someone who never used it. Step-down refuses, and names the department, and so does a comparison. The simultaneous method still answers.
- **May a direct cost be negative?** We allow it, as a net credit, and pass it along like any other cost.

## Rules that must always hold
1. The business units receive exactly the total of all direct costs, to the cent.
2. Every cent is traced: a unit's total is its own direct cost plus its share of each support department's, and the shares of a department add up to that department's direct cost.
3. In the step-down method, a department that's already cleared never receives more cost.
4. Support departments that serve only one another are reported as an error, and no others are.
5. The mutual charges are solved exactly: each support department charges out its direct cost plus all that it's charged, in proportion to use.
6. Rounding never moves a share, or a unit's total, by as much as a cent.

## Other rules
