"""Works out the exact amounts in Python's fractions. It shares no code with the library."""


def exact_shares(company, method):
    """Maps each origin to the amounts of its cost that end up in each unit."""
    usage = {name: dict(quantities) for name, quantities in company["measures"].items()}
    held = {each["name"]: {each["name"]: each["direct_cost"]} for each in company["support"]}
    for provider in held:
        users = usage.pop(provider)
        users.pop(provider, None)
        for amounts in held.values():
            pass_on(amounts, provider, users)

        # Use by a cleared department is either ignored, or counted as use by those that it serves.
        for quantities in usage.values():
            if method == "step_down":
                quantities.pop(provider, None)
            else:
                pass_on(quantities, provider, users)
    return held


def pass_on(amounts, provider, users):
    if provider in amounts:
        rate = amounts.pop(provider) / sum(users.values())
        for user, quantity in users.items():
            amounts[user] = amounts.get(user, 0) + rate * quantity


def charged_use(company, method):
    """Maps each support department to the quantities that it charges for, in the lists' order."""
    names = [each["name"] for each in company["support"] + company["business_units"]]
    usage = {}
    for at, provider in enumerate(company["support"]):
        measure = company["measures"][provider["allocate_by"]]
        users = names[at + 1:] if method == "step-down" else names[:at] + names[at + 1:]
        usage[provider["name"]] = {user: measure[user] for user in users if measure.get(user)}
    return usage


def exact_rates(company, usage):
    """Solves for the rates by Gaussian elimination. An equation has its direct cost under None."""
    equations = {each["name"]: {None: -each["direct_cost"]} for each in company["support"]}
    for provider, users in usage.items():
        equations[provider][provider] = sum(users.values())
        for user in users.keys() & equations.keys():
            equations[user][provider] = -users[user]

    solved = []
    while equations:
        name, equation = equations.popitem()
        pivot = equation.pop(name)
        solved.append((name, {term: -factor / pivot for term, factor in equation.items()}))
        for other in equations.values():
            if multiple := other.pop(name, 0):
                for term, factor in solved[-1][1].items():
                    other[term] = other.get(term, 0) + multiple * factor

    rates = {None: 1}
    for name, terms in reversed(solved):
        rates[name] = sum(factor * rates[term] for term, factor in terms.items())
    return rates


def direct_totals(company):
    """Both methods give these if no support department serves another, and units cost nothing."""
    costs = dict.fromkeys(company["measures"], 0)
    for department in company["support"]:
        costs[department["allocate_by"]] += department["direct_cost"]

    totals = {unit["name"]: 0 for unit in company["business_units"]}
    for measure, quantities in company["measures"].items():
        rate = costs[measure] / sum(quantities.values())
        for name, quantity in quantities.items():
            totals[name] += rate * quantity
    return totals.values()
