"""The Python side of legacy.stet. It only converts values to and from the old module's."""

import godown
from stet import Band, Tariff


def tariffs():
    return {
        grade: Tariff(
            free_days=godown.FREE_DAYS,
            grace_days=godown.GRACE_DAYS,
            bands=[Band(from_age=age, rate=rate) for age, rate in godown.scale(grade)],
        )
        for grade in godown.RATES
    }
