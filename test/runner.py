"""Runs the program on drawn problems, and makes sure that each hard case is among them."""
import random
from collections import namedtuple

import program
from drawing import draw_problem, with_conditions, written
from model import accuracy_along, conditions_by_edge, fixed_edges, orders_along, shapes

Batch = namedtuple("Batch", "count has_conditions has_own_accuracies")
BATCHES = [
    Batch(60, has_conditions=False, has_own_accuracies=False),
    Batch(40, has_conditions=True, has_own_accuracies=False),
    Batch(20, has_conditions=True, has_own_accuracies=True),
    Batch(20, has_conditions=False, has_own_accuracies=True),
]


def features(problem):
    """Yields the hard cases that the problem has."""
    read = [a for i, a in enumerate(problem.axes) if orders_along(problem.equations, i)]
    yield "+".join(sorted(axis.kind for axis in read))
    for axis in read:
        if axis.own_accuracy not in (None, problem.accuracy):
            yield f"a {axis.kind} axis {'above' if axis.own_accuracy > problem.accuracy else 'below'} the file's accuracy"
    for term in (term for e in problem.equations for term in e.terms if term.field):
        if len({accuracy_along(problem, a) for a, n in zip(problem.axes, term.orders) if n}) > 1:
            yield "a mixed derivative of two accuracies"
    q_axes = problem.varying["q"]
    is_q_used = any("q" in term.powers for e in problem.equations for term in e.terms)
    if is_q_used and len(set(shapes(problem)["q"])) > 1:
        yield f"q with unequal sizes, {'in' if q_axes == sorted(q_axes) else 'out of'} the grid's order"
        if len(q_axes) < len(problem.axes):
            yield "q along two of three axes"
    for c in problem.conditions:
        others = {edge in conditions_by_edge(problem, c.field) for edge in fixed_edges(problem) if edge[0] != c.axis}
        yield from ("a corner that's set" if is_set else "a corner that's held" for is_set in others)
        yield f"a condition among {len(fixed_edges(problem)) // 2} fixed axes"
        if any(axis.kind == "periodic" for axis in problem.axes):
            yield "a condition beside a periodic axis"
        if all(term.field and not any(term.orders) for term in c.left + c.right):
            yield "an edge that's set to 0"
        if accuracy_along(problem, problem.axes[c.axis]) != problem.accuracy:
            if {term.orders[c.axis] for term in c.left + c.right} - {0} - orders_along(problem.equations, c.axis):
                yield "a derivative that only a condition has, at its axis's own accuracy"
    if len({c.field for c in problem.conditions}) == 1:
        yield "a field with no condition, beside one that has some"


NEEDED_FEATURES = {
    "fixed", "periodic", "fixed+fixed", "fixed+periodic", "periodic+periodic", "fixed+fixed+periodic",
    "q with unequal sizes, in the grid's order", "q with unequal sizes, out of the grid's order",
    "q along two of three axes", "an axis that's all edge",
    "a corner that's set", "a corner that's held", "a condition among 3 fixed axes", "an edge that's set to 0",
    "a condition beside a periodic axis", "a field with no condition, beside one that has some",
    "a fixed axis above the file's accuracy", "a fixed axis below the file's accuracy",
    "a periodic axis above the file's accuracy", "a periodic axis below the file's accuracy",
    "a mixed derivative of two accuracies", "a derivative that only a condition has, at its axis's own accuracy",
}


def is_all_edge(axis):
    return axis.kind == "fixed" and axis.points <= 2


def for_each_problem(check):
    """Runs the program on each problem, and calls check(problem, draw) with its files in out/."""
    missing = set(NEEDED_FEATURES)
    for seed, batch in enumerate(batch for batch in BATCHES for _ in range(batch.count)):
        draw = random.Random(seed)
        problem = draw_problem(draw, batch.has_own_accuracies)
        try:
            # Nothing could evolve on an axis that's all edge. Once that's refused, it gets a third point.
            if frozen := next(filter(is_all_edge, problem.axes), None):
                run = program.run(written(problem))
                assert run.returncode == 1 and f"edges of {frozen.name}," in run.stderr, run
                problem = problem._replace(axes=[a._replace(points=3) if is_all_edge(a) else a for a in problem.axes])
                missing -= {"an axis that's all edge"}
            if batch.has_conditions:
                problem = with_conditions(problem, draw)
            missing -= set(features(problem))
            program.write_files(written(problem))
            check(problem, draw)
        except Exception:
            print(f"This problem failed, from seed {seed}:\n{written(problem)}")
            raise
    assert not missing, f"no problem had {missing}"
