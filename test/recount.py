#!/usr/bin/env python3
"""Runs the built program on thousands of bodies, and checks its report by a plain recount."""
import collections
import itertools
import random
import statistics

from helpers import MEASURES, adults, report_on

GIRTHS = range(3)
SHAPE_WORDS = [
    ("fuller bust", "smaller bust"),
    ("fuller waist", "narrower waist"),
    ("fuller hip", "narrower hip"),
    ("longer back", "shorter back"),
]
USUAL = [(20, 40), (25, 50), (25, 50), (15, 25)]


def misses(size, body, allowances):
    """How far the body is outside each allowance: positive if tight, and negative if loose."""
    return [
        max(b - s - tight, 0) + min(b - s + loose, 0)
        for s, b, (tight, loose) in zip(size, body, allowances)
    ]


def fits(size, body, allowances):
    return all(-loose <= b - s <= tight for s, b, (tight, loose) in zip(size, body, allowances))


def weighed(differences):
    return sum(3 * by if by > 0 else -by for by in differences)


def discomfort(size, body):
    return weighed(b - s for s, b in zip(size, body))


def is_in_order(sizes):
    return all(a[girth] <= b[girth] for a, b in zip(sizes, sizes[1:]) for girth in GIRTHS)


def share(count, total):
    return "%d.%d%%" % divmod(count * 1000 // total, 10)


def people(count):
    return "1 person" if count == 1 else f"{count} people"


def check_chart(lines, bodies, allowances, locks):
    """Returns the chart's sizes, each one's wearers, and the bodies that none of them fits."""
    rows = [line.split() for line in lines[2:-1]]
    sizes = [tuple(map(int, row[-6:-2])) for row in rows]
    assert is_in_order(sizes), lines
    assert [size for size, row in zip(sizes, rows) if "locked" in row] == sorted(locks), lines

    wearers, unfitted = [[] for _ in sizes], []
    for body in bodies:
        fitting = [at for at, size in enumerate(sizes) if fits(size, body, allowances)]
        if fitting:
            wearers[min(fitting, key=lambda at: (discomfort(sizes[at], body), -at))].append(body)
        else:
            unfitted.append(body)

    counts = [len(group) for group in wearers]
    fitted, total = sum(counts), len(bodies)
    assert [row[-2:] for row in rows] == [[str(n), share(n, total)] for n in counts], lines
    assert lines[-1] == f"Fitted: {fitted} of {people(total)} ({share(fitted, total)})", lines
    return sizes, wearers, unfitted


def check_comfort(sizes, wearers, locks, allowances):
    """Tries every length that each unlocked size could have, at every place in the order."""
    for at, (size, group) in enumerate(zip(sizes, wearers)):
        if size in locks:
            continue

        costs = []
        for lengths, (tight, loose) in zip(zip(*group), allowances):
            counts = collections.Counter(lengths).items()
            fitting = range(max(max(lengths) - tight, 1), min(min(lengths) + loose, 65_535) + 1)
            costs.append({to: sum(n * weighed([b - to]) for b, n in counts) for to in fitting})

        now = sum(discomfort(size, body) for body in group)
        ends = [(1, 1, 1)] + sizes[:at] + sizes[at + 1 :] + [(65_535, 65_535, 65_535)]
        for below, above in zip(ends, ends[1:]):
            in_order = [
                [cost for to, cost in costs[girth].items() if below[girth] <= to <= above[girth]]
                for girth in GIRTHS
            ]
            if all(in_order):
                assert now <= sum(map(min, in_order)) + min(costs[3].values()), (sizes, at)


def can_be_helped(body, sizes, allowances):
    ends = [(1, 1, 1)] + sizes + [(65_535, 65_535, 65_535)]
    for below, above in zip(ends, ends[1:]):
        girths = [min(max(body[girth], below[girth]), above[girth]) for girth in GIRTHS]
        if fits(girths + [body[3]], body, allowances):
            return True
    return False


def has_room(sizes, wearers, locks, unfitted, allowances):
    def girth_ranges(group):
        return [
            (max(1, max(lengths) - tight), min(65_535, min(lengths) + loose))
            for lengths, (tight, loose) in zip(zip(*group), allowances[:3])
        ]

    def can_grade(lineup):
        pairs = itertools.combinations(lineup, 2)
        return all(a[girth][0] <= b[girth][1] for a, b in pairs for girth in GIRTHS)

    ranges = [
        list(zip(size, size)) if size in locks else girth_ranges(group)
        for size, group in zip(sizes, wearers)
    ]
    return any(
        can_grade(ranges[:at] + [girth_ranges([body])] + ranges[at:])
        for body in unfitted
        for at in range(len(sizes) + 1)
    )


def check_gain(lines, sizes, unfitted, total, allowances, is_room):
    if not any(can_be_helped(body, sizes, allowances) for body in unfitted):
        if is_room:
            ending = f"help only if other sizes moved. Try --sizes {len(sizes) + 1}."
        else:
            ending = "fit nobody new, as girths may not shrink between sizes."
        assert lines == [f"One more size would {ending}"], lines
        return

    side, number, *lengths = lines[2].split()
    at, offered = int(number) - (side == "before"), tuple(map(int, lengths))
    gain = sum(fits(offered, body, allowances) for body in unfitted)
    assert is_in_order(sizes[:at] + [offered] + sizes[at:]), lines
    assert gain > 0 and lines[0].endswith(f"another {people(gain)} ({share(gain, total)})"), lines


def shape_of(body, sizes, allowances):
    def is_beyond(size, direction):
        is_all_round = all((body[girth] - size[girth]) * direction > 0 for girth in GIRTHS)
        return is_all_round and any(misses(size, body, allowances)[:3])

    def distance(size):
        return weighed(misses(size, body, allowances)), discomfort(size, body)

    if is_beyond(sizes[-1], 1):
        return "larger than the largest size"
    if is_beyond(sizes[0], -1):
        return "smaller than the smallest size"
    missed = misses(min(sizes, key=distance), body, allowances)
    return ", ".join(words[by < 0] for by, words in zip(missed, SHAPE_WORDS) if by)


def check_shapes(lines, sizes, unfitted, total, allowances):
    by_shape = collections.defaultdict(list)
    for body in unfitted:
        by_shape[shape_of(body, sizes, allowances)].append(body)

    groups = sorted(by_shape.items(), key=lambda group: (-len(group[1]), group[0]))
    expected = []
    for shape, bodies in groups[:10]:
        medians = " ".join(str(statistics.median_high(lengths)) for lengths in zip(*bodies))
        expected.append(f"{shape} {medians} {len(bodies)} {share(len(bodies), total)}")
    if rest := groups[10:]:
        count = sum(len(bodies) for _, bodies in rest)
        noun = "shape" if len(rest) == 1 else "shapes"
        expected.append(f"{len(rest)} other {noun} {count} {share(count, total)}")

    assert lines[0].startswith(f"Still poorly served: {people(len(unfitted))} "), lines
    assert [" ".join(line.split()) for line in lines[2:]] == expected, (lines, expected)


def options_for(budget, allowances, locks):
    return [
        f"--sizes={budget}",
        *(f"--{name}={tight},{loose}" for name, (tight, loose) in zip(MEASURES, allowances)),
        *("--lock=" + ",".join(map(str, lock)) for lock in locks),
    ]


def check(bodies, budget, allowances, locks, spare_sizes=0):
    """Checks every count in the report, and returns the number of people fitted.

    If `spare_sizes` is None, any number may be left, so long as there's room for nobody.
    """
    report = report_on(bodies, *options_for(budget, allowances, locks))
    _, chart, *rest = [section.splitlines() for section in report.split("\n\n")]

    sizes, wearers, unfitted = check_chart(chart, bodies, allowances, locks)
    check_comfort(sizes, wearers, locks, allowances)
    is_room = has_room(sizes, wearers, locks, unfitted, allowances)
    assert spare_sizes is None or len(sizes) == budget - spare_sizes, report
    assert len(sizes) == budget or (len(sizes) < budget and not is_room), report
    if unfitted or rest:
        gain, shapes = rest
        check_gain(gain, sizes, unfitted, len(bodies), allowances, is_room)
        check_shapes(shapes, sizes, unfitted, len(bodies), allowances)
    if "Try --sizes" in report:
        assert check(bodies, budget + 1, allowances, locks, None) > len(bodies) - len(unfitted)
    return len(bodies) - len(unfitted)


def check_graded(bodies, budget, allowances, locks, grade):
    """Checks a graded report of several sizes, and returns the number fitted and the gain."""
    report = report_on(bodies, *options_for(budget, allowances, locks), f"--grade={grade}")
    _, chart, gain_lines, shapes = [section.splitlines() for section in report.split("\n\n")]
    step_line = chart.pop(-2)
    sizes, _, unfitted = check_chart(chart, bodies, allowances, locks)
    check_shapes(shapes, sizes, unfitted, len(bodies), allowances)

    steps = [b - a for a, b in zip(sizes[0], sizes[1])]
    given = ["any"] * 4 if grade == "any" else grade.split(",")
    assert any(steps), report
    assert all(wanted in ["any", str(by)] for wanted, by in zip(given, steps)), report
    assert step_line == "Step: " + ", ".join(f"{name} {by}" for name, by in zip(MEASURES, steps))

    def size_at(place):
        return tuple(length + place * by for length, by in zip(sizes[0], steps))

    def gain_at(place):
        size = size_at(place)
        is_possible = all(1 <= length <= 65_535 for length in size)
        return sum(fits(size, body, allowances) for body in unfitted) if is_possible else 0

    count = len(sizes)
    assert count <= budget and sizes == [size_at(place) for place in range(count)], report
    for end, others in [(sizes[0], sizes[1:]), (sizes[-1], sizes[:-1])]:
        fitted = (body for body in bodies if fits(end, body, allowances))
        own = (body for body in fitted if not any(fits(size, body, allowances) for size in others))
        assert end in locks or any(own), report
    assert not any(map(gain_at, [*range(count - budget, 0), *range(count, budget)])), report

    place, label = (-1, "before 1") if gain_at(-1) > gain_at(count) else (count, f"after {count}")
    if gain := gain_at(place):
        promise = f"another {people(gain)} ({share(gain, len(bodies))})"
        assert gain_lines[0].endswith(promise), report
        assert gain_lines[2].split() == label.split() + list(map(str, size_at(place))), report
    else:
        assert gain_lines == ["One more size at either end would fit nobody new."], report
    return len(bodies) - len(unfitted), gain


def test_the_example_fits_nearly_as_many_as_a_long_search():
    # Adding without swapping fits 2,843, and a long run of simulated annealing fits 2,917.
    assert check(adults(5_000), 8, USUAL, []) >= 2_890


def test_large_surveys_are_counted_exactly():
    check(adults(5_000), 8, USUAL, [(840, 640, 900, 390), (1000, 820, 1080, 415)])
    check(adults(3_000), 20, [(5, 30), (0, 60), (40, 10), (8, 12)], [])
    check(adults(50_000), 8, USUAL, [])


def test_bodies_on_the_edge_of_an_allowance_are_counted_exactly():
    """Narrow ranges put many bodies there, and the built program has real vectors and threads."""
    for seed in range(30):
        rng = random.Random(seed)
        lows = [rng.choice([1, 700, 32_762, 65_524]) for _ in MEASURES]
        count = rng.choice([999, 1_000, 1_024, 1_025, 2_500, 6_000])
        bodies = [tuple(low + rng.randint(0, 11) for low in lows) for _ in range(count)]
        allowances = [(rng.randint(0, 3), rng.randint(0, 3)) for _ in MEASURES]
        check(bodies, rng.randint(2, 5), allowances, bodies[: rng.randint(0, 1)])


def test_the_one_person_who_can_be_helped_is_found():
    """The lock shuts out more people than a sample holds."""
    lock = (900, 700, 1000, 400)
    shut_out = [(1000 + n % 90, 500 + n % 101, 1000, 400) for n in range(9_000)]
    for at in [0, 4_096, 9_000]:
        bodies = shut_out[:at] + [(1100, 650, 1100, 400)] + shut_out[at:]
        assert check(bodies, 1, USUAL, [lock]) == 0
        assert check(bodies, 3, USUAL, [lock], spare_sizes=1) == 1


def test_sizes_are_only_spare_if_there_is_room_for_nobody():
    """Small groups run out of gaps before they run out of sizes, as does a crowd with many."""
    crowd = adults(2_000)
    for start in range(0, len(crowd), 10):
        group = crowd[start : start + 10]
        locks = group[: start % 3 // 2]
        for budget in [4, 8]:
            check(group, budget, USUAL, locks, spare_sizes=None)
    check(crowd, 1_000, USUAL, [], spare_sizes=None)


def test_the_graded_example_fits_as_many_as_the_readme_says():
    assert check_graded(adults(5_000), 8, USUAL, [], "any")[0] >= 2_770
    assert check_graded(adults(5_000), 8, USUAL, [], "40,40,40,5")[0] >= 2_650


def test_graded_charts_are_counted_exactly():
    check_graded(adults(50_000), 8, USUAL, [], "any")
    check_graded(adults(2_000), 12, USUAL, [(840, 640, 900, 390), (1020, 820, 1080, 414)], "any")
    check_graded(adults(200), 1_000, USUAL, [], "any")


def test_a_graded_chart_is_the_same_on_every_run():
    crowd, options = adults(2_000), [*options_for(8, USUAL, []), "--grade=any"]
    assert report_on(crowd, *options) == report_on(crowd, *options)


def test_one_more_graded_size_gains_what_was_promised():
    """Above 32, some budgets have no search of their own."""
    bodies = adults(200)
    for grade, locks in [("any", []), ("any,20,any,0", [(920, 740, 1000, 410)]), ("9,9,9,-1", [])]:
        promised = 0
        for budget in [*range(2, 10), *range(32, 36)]:
            fitted, gain = check_graded(bodies, budget, USUAL, locks, grade)
            assert fitted >= promised
            promised = fitted + gain


for name, test in list(globals().items()):
    if name.startswith("test_"):
        print(name, flush=True)
        test()
