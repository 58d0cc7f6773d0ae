# Reviews

## 2027-01-08, of 3c02063
One bug, in speed. No wrong amount or panic was found.

### Bug: a company with no mutual services takes 7 minutes, or 4 seconds if it's listed in reverse
**Input.** There are 600 support departments and two units. Each department serves both units and the one department listed before it, so no two serve one another.

```python
# python3 chain.py 600 > slow.json; python3 chain.py 600 reversed > quick.json
import json, sys
n = int(sys.argv[1])
support = [{"name": f"S{i}", "direct_cost": 1000, "allocate_by": f"m{i}"} for i in range(n)]
measures = {f"m{i}": {"North": 100 + i, "South": 201} for i in range(n)}
for i in range(1, n): measures[f"m{i}"][f"S{i - 1}"] = 50
if sys.argv[2:]: support.reverse()
units = [{"name": name, "direct_cost": 0} for name in ("North", "South")]
print(json.dumps({"support": support, "business_units": units, "measures": measures}))
```

    tmp/main slow.json --method simultaneous

**The right answer** is North 379,352.91 and South 220,647.09, in seconds. README.md says "If each serves only a few others, and those that serve one another form small groups, 600 take about a second". The limit of about a hundred in NOTES.md is for departments that serve one another, and these don't. The simultaneous method doesn't depend on the list's order, so a user has no reason to prefer one.

**What the program did.** It printed the right amounts, the same in both orders, but took these times:

| Support departments | As listed | Reversed |
|-|-|-|
| 100 | 0.3 s | 0.1 s |
| 200 | 2.9 s | 0.2 s |
| 300 | 18 s | 0.6 s |
| 600 | 438 s | 4.4 s |

It isn't only a single chain, or only that option. With 600 departments and 20 units, where each department serves three units and three *earlier* departments chosen at random, a comparison took 95 s, and a simultaneous schedule was stopped after 100 s. With three *later* departments, each took 6 s. That too is more than README.md's "about a second", as is the 16 s for a chain of 600 that runs forward to 20 units. The times in this paragraph are from three runs at once on four cores.

### For the owner to decide
1. **A dormant department that keeps its floor space still stops the run.** This is the open question in NOTES.md. Let Facilities cost 900, with floor space of 10 for Training and 80 for North, and let Training cost 0, with an empty measure. Training is dormant as the ticket defines it, but the run exits with 1. If Training is listed first, step-down answers, and the simultaneous method and the comparison still refuse. Most real departments keep their floor space or headcount in an idle month, so the hand edit that the ticket set out to end would still be needed. Should a dormant department's use be ignored?
2. **That refusal doesn't say what to change.** It reads "no other department uses 'Training', so its cost has nowhere to go", just as it did before the ticket, though Training's direct cost is 0. It names neither Facilities nor the floor space. Training is also the one named when it's the only user of a Canteen that costs nothing, where there's no cost at all. Should these have a message of their own?

### What was tried
- About 17,000 generated companies went through the built command by both methods, against a separate model in Python's fractions that tries every rounding. They had credits, ties, dormant departments and figures up to the limits, and 154 needed a Rounding line. The refusals, the odd cents, the closest shares, the rates, the fewest roundings and the closest charges all agreed, and the printed schedules balanced.
- Dormant departments were added to about 19,000 small companies with many ties. They moved no cent in a report or a schedule, and changed no error.
- Input: exponents, numbers as strings, numbers at and past the limits, repeated and escaped keys, a byte order mark, other encodings, a file cut short or given twice, deep nesting, and the program's own output.
- Names with control characters, wide or right-to-left letters, and names that look like the table's labels or one another. Wrong options, and a full or closed output.
- README.md's library example, from a separate project.
- About 25 large shapes, with up to 700 support departments or 20,000 units. The times that README.md gives for departments that all serve one another held, with whole quantities. Six decimal places took two to three times as long.
- Not tried: a company large enough to reach the limits that README.md names for the stack and for a billion shares.

## 2027-01-08, a second look, of ac20282
No new bug was found. The code hasn't changed since the review above, so its bug is still open.

### For the owner to decide
Each of these is a gap that README.md or NOTES.md names. The amounts that were checked were right.

1. **A 95 KB company needs 7 GB of memory.** It has 600 support departments and 1,000 units. All are allocated by the units' revenue, so no department serves another. A comparison takes 13 s, where README.md says that 600 such departments "take about a second", and the step-down report alone needs as much memory, for 19 MB of output. With 1,000 units, 100 departments need 0.2 GB, and 300 need 2.5 GB. README.md gives no figure for memory. Should a company of this size fit on a laptop?

   ```python
   import json
   support = [{"name": f"S{i}", "direct_cost": 1000 + i, "allocate_by": "revenue"} for i in range(600)]
   units = [{"name": f"U{j}", "direct_cost": 0} for j in range(1000)]
   revenue = {f"U{j}": (10**8 + j**3 * 7919 % 10**9) / 100 for j in range(1000)}
   print(json.dumps({"support": support, "business_units": units, "measures": {"revenue": revenue}}))
   ```

2. **Step-down alone takes minutes for a few hundred departments that share by headcount.** Allocate every support department by one measure that lists all departments, with 20 units, where the department at position `i` has a headcount of `1 + i * 37 % 200`. With `--method step-down`, 200 take 5 s, 400 take 91 s, and 500 take about 5 minutes. A few lines of Python's fractions give the exact shares for those 500 in 9 s. NOTES.md asks only for about a hundred that serve one another, but step-down is what a larger company would fall back on. Is that limit meant for step-down too?
3. **A rate can be 0.000000 beside charges of thousands.** Let Audit cost 15,000, allocated by revenue of 30,000,000,000 for North and 10,000,000,000 for South. The schedule charges 11,250.00 and 3,750.00, at a rate of 0.000000. If Audit costs 55,000, the rate is 0.000001, so North's quantity times the rate is 30,000, beside a charge of 41,250.00. Anyone who bills or checks by the rate is misled. With revenues that add up to 10 trillion, as they can in yen or won, the schedule is refused. Stating revenue in millions avoids both. Should README.md say so, or should a small rate have more places?
4. **"List it earlier" can be advice that no order satisfies.** List a dormant Training first. Let Facilities (900) serve Training and Computing, and let Computing (100) serve only Facilities. A comparison says "step-down has already cleared everyone that 'Computing' serves, so list it earlier". Swap those two, and it says the same of Facilities. The real mistake is that neither serves a unit, and that isn't mentioned. Should it be reported first?

### What was tried
- 6,000 mid-sized companies, with 6 to 22 support departments, up to 40 units, shared measures, credits and many ties, by both methods. A separate model in Python's fractions checked each share and charge, and searched for any trade of cents that would be better, in the odd cents, the closest shares, the fewest roundings or the closest charges. It found none, and agreed on which to refuse. 59 schedules needed a Rounding line.
- The ticket's "same answer, as quickly", against a build of 2fca14d. Those companies and six large ones gave the same bytes, and the large ones took about the same time. Adding 1,000 dormant departments to 100 that serve one another took a simultaneous report from 0.9 s to 2.6 s.
- The search for odd cents, on a chain of 5,000 departments that each split an odd cent between two neighboring units. The stack held, with 5 GB of memory in use. A billion shares would need far more memory than that.
- About 80 large companies, with up to 100,000 units, in regions, in overlapping or nested groups, and with equal use. The rounding never took minutes.
- More orders, for whoever fixes the bug above. With 200 departments, where one serves all the others and they each serve it, the simultaneous method takes 0.4 s if that one is listed first, and 14 s if it's last. With 600 that each serve three units and the *next* three departments, either method takes about 15 s, or over 70 s if the quantities are revenues with cents.
- Files reached through links, a named pipe, `/dev/stdin`, odd file names, a writer or a reader that stalls for 35 s, and pipes that don't block.
- Numbers as a spreadsheet writes them, such as "1,200", "(500)" and "5%", nulls, missing fields, and lists in place of objects. Each was refused with its place in the file.
- The library from a separate project: telling its three kinds of error apart, the largest and smallest amounts, and a company, a comparison and a schedule through JSON and back.
