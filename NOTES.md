# Notes

## Open questions about the spec
None.

## Rules that must always hold
1. The business units receive exactly the total of all direct costs, and every cent is traced. A unit's total is its own direct cost plus its share of each support department's, and the shares of a department add up to that department's direct cost.
2. In the step-down method, a department that's already cleared never receives more cost.
3. The mutual charges are solved exactly: each support department charges out its direct cost plus all that it's charged, in proportion to use.
4. Rounding never moves a share, a unit's total, a charge or a full cost by as much as a cent.
5. A unit pays nothing of a cost that can't reach it. A share never has the opposite sign to its department's cost, and is never larger, so a dormant department's shares are all 0.00.
6. A schedule balances to the cent. Each support department charges out its direct cost plus what it's charged, each charge is the same amount on both sides, and each unit's direct cost, charges and rounding add up to its total in the report by that method.
7. Figures are refused for the reasons below, and for no others. What an error says is true. Only the first reason that applies is reported, and a comparison gives step-down's error first.
   1. **The figures have a mistake.**
      - There are no business units, or a quantity is negative.
      - A name is blank, or two differ only in case, outer spaces or how an accent is encoded.
      - A reference to a department or a measure doesn't match its name exactly.
      - The direct costs, ignoring signs, add up to more than 92,233,720,368,547,758.07.
      - The JSON has an unknown or repeated field, or a number that has too many decimal places or is too large. A quantity can be about 9.2 trillion.
   2. **Nobody else uses a support department,** and it isn't dormant.
   3. **Some support departments serve only one another,** even if they cost nothing. The error names every support department whose services lead only to others that it names, and never a dormant one.
   4. **Some have no way to a business unit,** even if they cost nothing. The error names, in listed order, every support department that isn't dormant and has no chain of services to a unit. That's the same by either method and in any order.
   5. **The method would charge a dormant department,** and the department that charges it holds some cost, or is left with no way to a unit by the step-down order. Any part of a direct cost that isn't zero counts, even if it's less than a cent or a credit would cancel it. The use is never ignored, since that would move cost onto others without anyone choosing to. The error names the first such dormant department, one that charges it directly, and that one's measure. It's the first of those that holds any cost, or failing that, the first with no way to a unit.
   6. **Step-down has already cleared all of a department's users.** The error names it, and says "list it earlier" only if some order gets a step-down answer.
   7. **A schedule has a figure that's too large.** An amount can be 92,233,720,368,547,758.07 at most, and a rate or a summed quantity 9,223,372,036,854.775807. Each is judged after rounding, and ignoring its sign. The error names a department that has such a figure.

## Other rules
- A negative direct cost is a credit, and is passed along like any other cost.
- A support department has one measure. To share its cost by several, list it as several departments. A measure that nothing is allocated by is allowed.
- In JSON, a number may also be written as a string, such as "12.50".
- A support department charges each user whose quantity is above zero, except itself and, in step-down, departments already cleared. Its own quantity is the sum of those users' quantities. Business units never pass cost on.
- A department isn't dormant if it has a user, even one that step-down has already cleared.
- A dormant department may use one that has no cost to pass on, and a schedule shows that charge of 0.00. In step-down it may also use any that are listed after it.
- Odd cents go to the units whose exact totals have the largest fractions of a cent, as far as rules 1 and 4 allow, and to the earlier unit in a tie. The shares are then rounded as closely as those totals allow, judged to a millionth of a cent.
- A fraction is measured from the cent below, even in a credit, so a credit's odd cents needn't mirror a cost's. Among three equal users, 1.00 becomes 0.34, 0.33 and 0.33, but -1.00 becomes -0.33, -0.33 and -0.34. A charge is undone by reversing the posted entries.
- A difference is taken after both amounts are rounded. The columns must subtract, so it may show a cent where the exact amounts are the same.
- A rate is the exact full cost divided by the department's quantity, rounded with halves away from zero. The exact rate decides its places, so it can show as 0.010000000000 or 0.000000000000.
- Once a schedule has as few roundings as rules 4 and 6 allow, its charges' distances from their exact values add up to as little as they can, judged to a millionth of a cent. A full cost's distance doesn't count. A tie can go either way, but the same figures always give the same schedule.
- A schedule's blocks, and the charges within them, follow the order of the two lists, support first. A charge of 0.00 is shown. The table has a Rounding line only where it isn't zero, which is never for a support department. It drops a quantity's trailing decimal zeros, and puts commas in a rate as in any other number.
- It's enough to handle about a hundred support departments that serve one another, in step-down too. More are slow, but aren't refused.
