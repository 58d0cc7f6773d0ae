"""Builds the companies that the scripts give to the program, as JSON."""
import json
import random

# For companies with few services between departments: whom the support department at a position
# serves, apart from three units.
SHAPES = {
    "nobody": lambda rng, at, support: [],
    "the next one": lambda rng, at, support: support[at + 1:][:1],
    "the next one in a ring": lambda rng, at, support: [support[(at + 1) % len(support)]],
    "the next three": lambda rng, at, support: support[at + 1:][:3],
    "any later one": lambda rng, at, support: [rng.choice(support[at:])],
    "three later ones": lambda rng, at, support: rng.choices(support[at:], k=3),
    "its team of five": lambda rng, at, support: support[at - at % 5:][:5],
    "its team of five, and a later one": (
        lambda rng, at, support: support[at - at % 5:][:5] + [rng.choice(support[at:])]
    ),
    "the one above it in a tree": lambda rng, at, support: support[at // 3:][:1],
    "the three below it in a tree": lambda rng, at, support: support[3 * at + 1:][:3],
    "the first, which serves them all": lambda rng, at, support: support[:1] if at else support,
}


def company_of(support, units, measures):
    """`support` has each one's name, direct cost and measure, and `units` its name and cost."""
    return json.dumps({
        "support": [
            {"name": name, "direct_cost": cost, "allocate_by": measure}
            for name, cost, measure in support
        ],
        "business_units": [{"name": name, "direct_cost": cost} for name, cost in units],
        "measures": measures,
    })


def random_company(support_count, unit_count, draw_users, draw_cents, draw_quantity):
    """It has departments S0, S1… and units U0, U1…, and is the same on every run."""
    rng = random.Random(1)
    support = [f"S{at}" for at in range(support_count)]
    units = [f"U{at}" for at in range(unit_count)]

    def measure(at):
        return {name: draw_quantity(rng) for name in draw_users(rng, at, support, units)}

    return company_of(
        [(name, draw_cents(rng) / 100, name) for name in support],
        [(name, draw_cents(rng) / 100) for name in units],
        {name: measure(at) for at, name in enumerate(support)},
    )


def sparse_company(shape, support_count):
    def draw_users(rng, at, support, units):
        return SHAPES[shape](rng, at, support) + rng.sample(units, 3)

    return random_company(support_count, 20, draw_users, typical_cents, typical_quantity)


def typical_company():
    """Its 30 support departments each serve most of the others, and most of the 100 units."""
    return random_company(
        30, 100, most_departments, typical_cents, lambda rng: rng.randrange(50_000) / 10
    )


def most_departments(rng, at, support, units):
    return [name for name in support + units if rng.random() < 0.7]


def typical_cents(rng):
    return rng.randrange(-10**8, 10**10)


def typical_quantity(rng):
    return rng.randrange(1, 5000)
