# Notes

## Open questions about the spec
None.

## Rules that must always hold
1. The business units receive exactly the total of all direct costs, to the cent.
2. Every cent is traced: a unit's total is its own direct cost plus its share of each support department's, and the shares of a department add up to that department's direct cost.
3. In the step-down method, a department that's already cleared never receives more cost.
4. Support departments that serve only one another are reported as an error, and no others are.
5. The mutual charges are solved exactly: each support department charges out its direct cost plus all that it's charged, in proportion to use.
6. Rounding never moves a share, or a unit's total, by as much as a cent.
7. A unit pays nothing of a cost that can't reach it. A share never has the opposite sign to its department's cost, and is never larger.
8. Well-formed figures get an answer, unless the method leaves some cost with no way to a business unit. A schedule is also refused if one of its figures is too large to hold, and for nothing else.
9. In a schedule, every support department clears to zero: what it charges out equals its direct cost plus what it's charged, to the cent, and each charge is the same amount on both sides.
10. In a schedule, each unit's direct cost, charges and rounding add up to its total in the report by that method.
11. In a schedule, every charge and every full cost is less than a cent from its exact value.
12. Every unit's share of a dormant department is 0.00.
13. A dormant department's use is never ignored, since that would move cost onto others without anyone choosing to. If the method would pass it any cost, the figures are refused.
14. What an error says is true, and "list it earlier" appears only if some order gets a step-down answer.

## Other rules
- The step-down order is the order in which the support departments are listed. It's never rearranged.
- Step-down refuses a department whose users are all cleared, and names it, and so does a comparison. The simultaneous method still answers.
- A negative direct cost is a credit, and is passed along like any other cost.
- A credit's odd cents needn't mirror a cost's, since a charge is undone by reversing the posted entries. Among three equal users, 1.00 becomes 0.34, 0.33 and 0.33, but -1.00 becomes -0.33, -0.33 and -0.34.
- A difference is the simultaneous amount minus the step-down one, after each is rounded. The columns must subtract, so it may show a cent where the exact amounts are the same.
- It's enough to handle about a hundred support departments that serve one another, in step-down too. More are slow, but aren't refused.
- A support department has one measure. To share its cost by several, list it as several departments.
- A department's use of its own service is ignored. Business units never pass cost on.
- A support department that nobody else uses is refused, by both methods, unless it's dormant. So are those that serve only one another, even if they cost nothing. That error names every support department whose services lead only to others that it names, and never a dormant one.
- Only the first error found is reported. After mistakes in the figures comes a department that nobody uses, then those that serve only one another, then those with no way to a business unit, then a dormant department that would be charged, and last one whose users are all cleared. A comparison gives step-down's error first.
- The error for having no way to a business unit names, in listed order, every support department that isn't dormant and has no chain of services to a unit. That's the same by either method and in any order, and even if it costs nothing.
- Odd cents go to the units whose exact totals have the largest fractions of a cent, as far as rules 2 and 6 allow, and to the earlier unit in a tie. A fraction is measured from the cent below, even in a credit. The shares are then rounded as closely as those totals allow, judged to a millionth of a cent.
- Names can't be blank, or differ only in case, outer spaces or how an accent is encoded. A reference to a department or a measure has to match its name exactly.
- An unknown or repeated JSON field, a negative quantity, a number with too many decimal places and a company with no business units are all refused. A measure that nothing is allocated by is allowed.
- In JSON, a number may also be written as a string, such as "12.50".
- Numbers are held in 64 bits. So the direct costs, ignoring signs, can add up to 92,233,720,368,547,758.07 at most, and a quantity can be about 9.2 trillion. More is refused.

## Other rules of dormant departments
- A support department is dormant when its direct cost is zero and no other department has a quantity above zero in its measure. That measure still has to exist. A user that step-down has already cleared counts as a user.
- A dormant department keeps its place among each unit's shares. In a schedule it keeps its block, with a quantity and a rate of zero, and charges nobody.
- It's refused if the method would pass it any part of a direct cost that isn't zero. That holds even for less than a cent, or if a credit would cancel it. So step-down lets it use the departments listed after it, where the simultaneous method and a comparison refuse.
- It may use a department that has no cost to pass on, and a schedule shows that charge of 0.00. But that department isn't dormant, so it needs a way to a business unit too. If only the step-down order leaves it none, the dormant department that it charges is refused.
- The refusal names the first such dormant department, one that charges it directly by that method, and that one's measure. It's the first of those that holds any cost, or failing that, the first that step-down leaves with no way to a unit.

## Other rules of the schedule
- A support department charges each user whose quantity is above zero, except itself and, in step-down, departments already cleared. Its own quantity is the sum of those users' quantities.
- Its rate is its exact full cost divided by that quantity, rounded with halves away from zero. It has twelve places if that exact rate isn't zero and is below 0.01, ignoring its sign, and otherwise six. So a rate can show as 0.010000000000 or 0.000000000000. An exact charge is the exact full cost times the user's part of that quantity, so the rounded rate plays no part.
- A unit's rounding is 0.01, -0.01 or nothing, and the roundings add up to zero. A support department never has one.
- As few units have a rounding as rules 9 to 11 allow. The charges' distances from their exact values then add up to as little as they can, judged to a millionth of a cent. A full cost's distance doesn't count. A tie can go either way, but the same figures always give the same schedule.
- Blocks, and the charges within them, follow the order of the two lists, support first. A charge of 0.00 is shown. The table has a Rounding line only where it isn't zero, drops a quantity's trailing decimal zeros, and puts commas in a rate as in any other number.
- Whatever the report refuses by that method, the schedule refuses in the same way, before it looks at any limit.
- An amount can be 92,233,720,368,547,758.07 at most, and a rate or a summed quantity 9,223,372,036,854.775807. Each is judged after rounding, and ignoring its sign. The error names a department that has such a figure.
