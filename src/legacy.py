"""The Python side of legacy.stet, which passes each call on to the old module."""
import hotel_survey

from stet import Quota


def equal_design(sizes: list[int], bands: int, budget: int) -> list[Quota]:
    limits = hotel_survey.equal_bands(sizes, bands)
    members = [len(band) for band in hotel_survey.split(sizes, sizes, limits)]
    counts = hotel_survey.proportional_counts(members, budget)
    return [Quota(limit, count) for limit, count in zip(limits, counts, strict=True)]


def standard_error(sizes: list[int], figures: list[float], quotas: list[Quota]) -> float:
    bands = hotel_survey.split(sizes, figures, [quota.largest for quota in quotas])
    return hotel_survey.standard_error(bands, [quota.sample for quota in quotas])
