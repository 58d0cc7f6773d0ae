# Reviews

## 2027-01-08, of 3c02063
One bug, in speed. No wrong amount or panic was found.

### Bug: a company with no mutual services takes 7 minutes, or 4 seconds if it's listed in reverse
**Input.** There are 600 support departments and two units. Each department serves both units and the one department listed before it, so no two serve one another.

```python
# python3 chain.py 600 > slow.json; python3 chain.py 600 reversed > quick.json
import json, sys
n = int(sys.argv[1])
support = [{"name": f"S{i}", "direct_cost": 1000, "allocate_by": f"m{i}"} for i in range(n)]
measures = {f"m{i}": {"North": 100 + i, "South": 201} for i in range(n)}
for i in range(1, n): measures[f"m{i}"][f"S{i - 1}"] = 50
if sys.argv[2:]: support.reverse()
units = [{"name": name, "direct_cost": 0} for name in ("North", "South")]
print(json.dumps({"support": support, "business_units": units, "measures": measures}))
```

    tmp/main slow.json --method simultaneous

**The right answer** is North 379,352.91 and South 220,647.09, in seconds. README.md says "If each serves only a few others, and those that serve one another form small groups, 600 take about a second". The limit of about a hundred in NOTES.md is for departments that serve one another, and these don't. The simultaneous method doesn't depend on the list's order, so a user has no reason to prefer one.

**What the program did.** It printed the right amounts, the same in both orders, but took these times:

| Support departments | As listed | Reversed |
|-|-|-|
| 100 | 0.3 s | 0.1 s |
| 200 | 2.9 s | 0.2 s |
| 300 | 18 s | 0.6 s |
| 600 | 438 s | 4.4 s |

It isn't only a single chain, or only that option. With 600 departments and 20 units, where each department serves three units and three *earlier* departments chosen at random, a comparison took 95 s, and a simultaneous schedule was stopped after 100 s. With three *later* departments, each took 6 s. That too is more than README.md's "about a second", as is the 16 s for a chain of 600 that runs forward to 20 units. The times in this paragraph are from three runs at once on four cores.

### For the owner to decide
1. **A dormant department that keeps its floor space still stops the run.** This is the open question in NOTES.md. Let Facilities cost 900, with floor space of 10 for Training and 80 for North, and let Training cost 0, with an empty measure. Training is dormant as the ticket defines it, but the run exits with 1. If Training is listed first, step-down answers, and the simultaneous method and the comparison still refuse. Most real departments keep their floor space or headcount in an idle month, so the hand edit that the ticket set out to end would still be needed. Should a dormant department's use be ignored?
2. **That refusal doesn't say what to change.** It reads "no other department uses 'Training', so its cost has nowhere to go", just as it did before the ticket, though Training's direct cost is 0. It names neither Facilities nor the floor space. Training is also the one named when it's the only user of a Canteen that costs nothing, where there's no cost at all. Should these have a message of their own?

### What was tried
- About 17,000 generated companies went through the built command by both methods, against a separate model in Python's fractions that tries every rounding. They had credits, ties, dormant departments and figures up to the limits, and 154 needed a Rounding line. The refusals, the odd cents, the closest shares, the rates, the fewest roundings and the closest charges all agreed, and the printed schedules balanced.
- Dormant departments were added to about 19,000 small companies with many ties. They moved no cent in a report or a schedule, and changed no error.
- Input: exponents, numbers as strings, numbers at and past the limits, repeated and escaped keys, a byte order mark, other encodings, a file cut short or given twice, deep nesting, and the program's own output.
- Names with control characters, wide or right-to-left letters, and names that look like the table's labels or one another. Wrong options, and a full or closed output.
- README.md's library example, from a separate project.
- About 25 large shapes, with up to 700 support departments or 20,000 units. The times that README.md gives for departments that all serve one another held, with whole quantities. Six decimal places took two to three times as long.
- Not tried: a company large enough to reach the limits that README.md names for the stack and for a billion shares.
