"""Compares the built library's influence lines with exact ones, on beams that invite rounding error.

The exact lines come from the stiffness method, in rational numbers. hosts.sh runs this.
"""
import ctypes as c
import random
import sys
from fractions import Fraction
from itertools import accumulate

FREE, PINNED, FIXED = range(3)
MOMENT, SHEAR = range(2)
UNSTABLE, NEARLY_HINGED = 2, 5


def struct(**fields):
    return type("Struct", (c.Structure,), {"_fields_": list(fields.items())})


Slice = struct(data=c.c_void_p, size=c.c_size_t)
Bridge = struct(spans=Slice, supports=Slice)
Station = struct(span=c.c_int64, fraction=c.c_double)
Outcome = struct(is_refused=c.c_uint8, problem=struct(kind=c.c_uint8, index=c.c_int64))
library = c.CDLL(sys.argv[1])


def library_line(spans, supports, span, fraction, effect, positions):
    """Returns the ordinates, or the kind of problem."""
    numbers = (c.c_double * (2 * len(spans)))(*(number for pair in spans for number in pair))
    kinds = (c.c_uint8 * len(supports))(*supports)
    loads = (c.c_double * len(positions))(*positions)
    ordinates = (c.c_double * len(positions))()
    bridge = Bridge(Slice(c.addressof(numbers), len(spans)), Slice(c.addressof(kinds), len(supports)))
    outcome = Outcome()
    status = library.girder_try_influence_line(
        None, c.byref(bridge), c.byref(Station(span, fraction)), c.c_uint8(effect),
        Slice(c.addressof(loads), len(loads)), Slice(c.addressof(ordinates), len(loads)), c.byref(outcome))
    assert status == 0, (spans, supports)
    return outcome.problem.kind if outcome.is_refused else list(ordinates)


def span_matrix(length, stiffness):
    a, b, d = 12 * stiffness / length**3, 6 * stiffness / length**2, 2 * stiffness / length
    return [[a, b, -a, b], [b, 2 * d, -b, d], [-a, -b, a, -b], [b, d, -b, 2 * d]]


def clamping_forces(length, t):
    return [(1 - t)**2 * (1 + 2 * t), length * t * (1 - t)**2, t**2 * (3 - 2 * t), -length * t**2 * (1 - t)]


def exact_movements(spans, supports, loads):
    """Returns each joint's rise and turn under each load, or None if the equations are singular."""
    size = 2 * len(supports)
    rows = [[Fraction(0)] * (size + len(loads)) for _ in range(size)]
    for i, span in enumerate(spans):
        for j, entries in enumerate(span_matrix(*span)):
            for k, entry in enumerate(entries):
                rows[2 * i + j][2 * i + k] += entry
    for n, (i, t) in enumerate(loads):
        for j, force in enumerate(clamping_forces(spans[i][0], t)):
            rows[2 * i + j][size + n] = -force
    for i in range(size):
        if supports[i // 2] == FIXED or (supports[i // 2] == PINNED and i % 2 == 0):
            rows[i] = [Fraction(column == i) for column in range(size + len(loads))]

    for i in range(size):
        if rows[i][i] == 0:
            return None
        rows[i] = [entry / rows[i][i] for entry in rows[i]]
        for j, row in enumerate(rows):
            if j != i and row[i] != 0:
                rows[j] = [entry - row[i] * above for entry, above in zip(row, rows[i])]
    return [[row[size + n] for row in rows] for n in range(len(loads))]


def exact_ordinate(spans, span, fraction, effect, load, moved):
    length = spans[span][0]
    is_here = load[0] == span
    forces = clamping_forces(length, load[1]) if is_here else [0] * 4
    for j, entries in enumerate(span_matrix(*spans[span])):
        forces[j] += sum(entry * moved[2 * span + k] for k, entry in enumerate(entries))
    is_passed = is_here and load[1] < fraction
    if effect == SHEAR:
        return forces[0] - is_passed
    return forces[0] * fraction * length - forces[1] - is_passed * (fraction - load[1]) * length


def independence(spans):
    """Returns 3/4 for a uniform bay, and nearer to 0 the more that it bends at just one point."""
    length = sum(length for length, _ in spans)
    joints = [0, *accumulate(span[0] / length for span in spans)]
    whole, first, second = (
        sum((end**power - start**power) / (power * stiffness)
            for start, end, (_, stiffness) in zip(joints, joints[1:], spans))
        for power in (1, 2, 3))
    return (whole * second - first**2) / ((whole - 2 * first + second) * second)


def is_nearly_hinged(spans, supports):
    held = [joint for joint, support in enumerate(supports) if support != FREE]
    return any(independence(spans[start:end]) < 1e-8 for start, end in zip(held, held[1:]))


def compare(spans, supports):
    """Returns the largest error, as a part of its line's scale, or None if the beam is refused."""
    starts = [0, *accumulate(length for length, _ in spans)]
    loads = [(i, Fraction(eighths, 8)) for i in range(len(spans)) for eighths in (1, 4, 7)]
    positions = [starts[i] + t * spans[i][0] for i, t in loads]
    movements = exact_movements(spans, supports, loads)
    is_hinged = movements is not None and is_nearly_hinged(spans, supports)

    worst = 0
    for span in range(len(spans)):
        for fraction in (0, Fraction(3, 8), 1):
            for effect in (MOMENT, SHEAR):
                found = library_line(spans, supports, span, fraction, effect, positions)
                assert (found == UNSTABLE) == (movements is None), supports
                assert (found == NEARLY_HINGED) == is_hinged, (spans, supports)
                if found in (UNSTABLE, NEARLY_HINGED):
                    return None
                wanted = [exact_ordinate(spans, span, fraction, effect, *pair) for pair in zip(loads, movements)]

                # A line that's nearly 0 everywhere is judged against a unit load's plain effect.
                scale = max(1 if effect == SHEAR else starts[-1], *map(abs, wanted))
                worst = max(worst, *(abs(Fraction(a) - b) / scale for a, b in zip(found, wanted)))
    return float(worst)


def check(title, length_bits, stiffness_bits, tolerance, count):
    rng = random.Random(1)
    errors = []
    for _ in range(count):
        # These lengths add up exactly in a double, so both sides have the same beam.
        spans = [(Fraction(rng.randint(8, 15), 2**rng.randint(0, length_bits)),
                  Fraction(rng.randint(8, 15), 2**rng.randint(0, stiffness_bits)))
                 for _ in range(rng.randint(1, 6))]
        supports = rng.choices([FREE, PINNED, FIXED], [3, 3, 1], k=len(spans) + 1)
        error = compare(spans, supports)
        if error is not None:
            assert error <= tolerance, (error, spans, supports)
            errors.append(error)
    assert len(errors) > count / 2
    print(f"{title}: the worst error on {len(errors)} beams was {max(errors):.1e}")


def check_hinges():
    """Makes a short span ever limper, so that the beam is accurate at first, and then refused."""
    girder = (Fraction(10), Fraction(1))
    errors = [compare([girder, (Fraction(1, 2**14), Fraction(1, 2**bits)), girder], [FIXED, FREE, FREE, FIXED])
              for bits in range(60)]
    accepted = [error for error in errors if error is not None]
    assert errors[0] is not None and errors[-1] is None and max(accepted) <= 1e-6, errors
    print(f"Next to a hinge: the worst error on {len(accepted)} beams was {max(accepted):.1e}")


count = int(sys.argv[2])
check("Lengths and stiffnesses within a factor of 1,000", 9, 9, 1e-10, count)
check("Lengths within 10^8, and stiffnesses within 10^27", 26, 90, 1e-6, count)
check_hinges()
