# Notes

## Open questions about the spec
- **Who fixes the step-down order?** We take the order in which the support departments are listed, and never rearrange it.
- **What if, in that order, everyone that a department serves is already cleared?** Its cost could only go backward, or to someone who never used it. Step-down refuses, and names the department, and so does a comparison. The simultaneous method still answers.
- **May a direct cost be negative?** We allow it, as a net credit, and pass it along like any other cost.
- **Should a credit be rounded as the mirror of a cost?** It isn't. Among three equal users, 1.00 becomes 0.34, 0.33 and 0.33, but -1.00 becomes -0.33, -0.33 and -0.34. So reversing a charge in a later run can leave a unit a cent up or down.
- **May a unit show a difference of a cent when both methods give it the same exact amount?** It can, since each method's odd cents are placed separately. Rounding the exact difference would avoid that, but then the columns wouldn't always subtract.
- **How many support departments can serve one another?** We assume up to about a hundred, and set no limit. Several hundred would take minutes, and would need a different solver.

## Rules that must always hold
1. The business units receive exactly the total of all direct costs, to the cent.
2. Every cent is traced: a unit's total is its own direct cost plus its share of each support department's, and the shares of a department add up to that department's direct cost.
3. In the step-down method, a department that's already cleared never receives more cost.
4. Support departments that serve only one another are reported as an error, and no others are.
5. The mutual charges are solved exactly: each support department charges out its direct cost plus all that it's charged, in proportion to use.
6. Rounding never moves a share, or a unit's total, by as much as a cent.
7. A unit pays nothing of a cost that can't reach it. A share never has the opposite sign to its department's cost, and is never larger.
8. Well-formed figures get an answer, unless the method leaves some cost with no way to a business unit.

## Other rules
- A difference is the simultaneous amount minus the step-down one, after each is rounded.
- A support department has one measure. To share its cost by several, list it as several departments.
- A department's use of its own service is ignored. Business units never pass cost on.
- A support department that nobody else uses is refused, and so are those that serve only one another, by both methods and even if they cost nothing. The second error names every support department whose cost can't reach a business unit. Only the first error found is reported.
- Odd cents go to the units whose exact totals have the largest fractions of a cent, as far as rules 2 and 6 allow, and to the earlier unit in a tie. A fraction is measured from the cent below, even in a credit. The shares are then rounded as closely as those totals allow, judged to a millionth of a cent.
- Names can't be blank, or differ only in case, outer spaces or how an accent is encoded. A reference to a department or a measure has to match its name exactly.
- An unknown or repeated JSON field, a negative quantity, a number with too many decimal places and a company with no business units are all refused. A measure that nothing is allocated by is allowed.
- In JSON, a number may also be written as a string, such as "12.50".
- Numbers are held in 64 bits. So the direct costs, ignoring signs, can add up to 92,233,720,368,547,758.07 at most, and a quantity can be about 9.2 trillion. More is refused.
