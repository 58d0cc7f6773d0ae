# Notes

## Open questions about the spec
None.

## Rules that must always hold
1. The business units receive exactly the total of all direct costs, to the cent.
2. Every cent is traced: a unit's total is its own direct cost plus its share of each support department's, and the shares of a department add up to that department's direct cost.
3. In the step-down method, a department that's already cleared never receives more cost.
4. Support departments that serve only one another are reported as an error, and no others are.
5. The mutual charges are solved exactly: each support department charges out its direct cost plus all that it's charged, in proportion to use.
6. Rounding never moves a share, or a unit's total, by as much as a cent.
7. A unit pays nothing of a cost that can't reach it. A share never has the opposite sign to its department's cost, and is never larger.
8. Well-formed figures get an answer, unless the method leaves some cost with no way to a business unit. A schedule is also refused if one of its figures is too large to hold, and for nothing else.
9. In a schedule, every support department clears to zero: what it charges out equals its direct cost plus what it's charged, to the cent, and each charge is the same amount on both sides.
10. In a schedule, each unit's direct cost, charges and rounding add up to its total in the report by that method.
11. In a schedule, every charge and every full cost is less than a cent from its exact value.

## Other rules
- The step-down order is the order in which the support departments are listed. It's never rearranged.
- Step-down refuses a department whose users are all cleared, and names it, and so does a comparison. The simultaneous method still answers.
- A negative direct cost is a credit, and is passed along like any other cost.
- A credit's odd cents needn't mirror a cost's, since a charge is undone by reversing the posted entries. Among three equal users, 1.00 becomes 0.34, 0.33 and 0.33, but -1.00 becomes -0.33, -0.33 and -0.34.
- A difference is the simultaneous amount minus the step-down one, after each is rounded. The columns must subtract, so it may show a cent where the exact amounts are the same.
- It's enough to handle about a hundred support departments that serve one another. More are slow, but aren't refused.
- A support department has one measure. To share its cost by several, list it as several departments.
- A department's use of its own service is ignored. Business units never pass cost on.
- A support department that nobody else uses is refused, and so are those that serve only one another, by both methods and even if they cost nothing. The second error names every support department whose cost can't reach a business unit. Only the first error found is reported.
- Odd cents go to the units whose exact totals have the largest fractions of a cent, as far as rules 2 and 6 allow, and to the earlier unit in a tie. A fraction is measured from the cent below, even in a credit. The shares are then rounded as closely as those totals allow, judged to a millionth of a cent.
- Names can't be blank, or differ only in case, outer spaces or how an accent is encoded. A reference to a department or a measure has to match its name exactly.
- An unknown or repeated JSON field, a negative quantity, a number with too many decimal places and a company with no business units are all refused. A measure that nothing is allocated by is allowed.
- In JSON, a number may also be written as a string, such as "12.50".
- Numbers are held in 64 bits. So the direct costs, ignoring signs, can add up to 92,233,720,368,547,758.07 at most, and a quantity can be about 9.2 trillion. More is refused.

## Other rules of the schedule
- A support department charges each user whose quantity is above zero, except itself and, in step-down, departments already cleared. Its own quantity is the sum of those users' quantities.
- Its rate is its exact full cost divided by that quantity, rounded to six places, with halves away from zero. An exact charge is the exact full cost times the user's part of that quantity, so the rounded rate plays no part.
- A unit's rounding is 0.01, -0.01 or nothing, and the roundings add up to zero. A support department never has one.
- As few units have a rounding as rules 9 to 11 allow. The charges' distances from their exact values then add up to as little as they can, judged to a millionth of a cent. A full cost's distance doesn't count. A tie can go either way, but the same figures always give the same schedule.
- Blocks, and the charges within them, follow the order of the two lists, support first. A charge of 0.00 is shown. The table has a Rounding line only where it isn't zero, drops a quantity's trailing decimal zeros, and puts commas in a rate as in any other number.
- Whatever the report refuses by that method, the schedule refuses in the same way, before it looks at any limit.
- An amount can be 92,233,720,368,547,758.07 at most, and a rate or a summed quantity 9,223,372,036,854.775807. Each is judged after rounding, and ignoring its sign. The error names a department that has such a figure.
