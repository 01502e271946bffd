"""The old survey module: equally numerous size bands, proportional samples and their error.

Bands are given by their limits, in rising order. A band has the lodgings that are larger than the
previous limit, up to and including its own.
"""
import math
import statistics
from bisect import bisect_left, bisect_right


def equal_bands(sizes, band_count):
    """Returns the limits of bands that are as equally numerous as ties allow.

    A cut that falls among lodgings of one size moves to the nearer end of them, or the upper end if
    both are as near. Cuts that meet become one, so there may be fewer bands than were asked for.
    """
    sizes = sorted(sizes)
    ends = {len(sizes)}
    for band in range(1, band_count):
        scaled_cut = band * len(sizes)  # Scaling by band_count keeps to whole numbers.
        size = sizes[scaled_cut // band_count]
        upper, lower = bisect_right(sizes, size), bisect_left(sizes, size)
        ends.add(min(upper, lower, key=lambda end: abs(end * band_count - scaled_cut)))
    return [sizes[end - 1] for end in sorted(ends) if end > 0]


def split(sizes, values, limits):
    """Returns each band's values, given a size and a value for each lodging."""
    bands = [[] for _ in limits]
    for size, value in zip(sizes, values, strict=True):
        bands[bisect_left(limits, size)].append(value)
    return bands


def proportional_counts(members, budget):
    """Shares the budget among the bands by largest remainder, with at least one sample for each."""
    total = sum(members)
    counts = [max(1, budget * count // total) for count in members]
    bands = range(len(members))

    def shortfall(band):
        return budget * members[band] - counts[band] * total

    while sum(counts) < budget:
        counts[max(bands, key=shortfall)] += 1
    while sum(counts) > budget:
        counts[min((band for band in bands if counts[band] > 1), key=shortfall)] -= 1
    return counts


def standard_error(bands, counts):
    """Returns the standard error of the estimated total, given last year's figures in each band.

    Each band is sampled at random without replacement, so one that's surveyed in full adds nothing.
    """
    variances = [
        len(figures) * (len(figures) - count) * statistics.variance(figures) / count
        for figures, count in zip(bands, counts, strict=True)
        if count < len(figures)
    ]
    return math.sqrt(math.fsum(variances))
