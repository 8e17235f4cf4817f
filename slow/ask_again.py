#!/usr/bin/env python3
# With two rooms for each age and nobody to spare in any of them, the ordinary search only finds the
# start on its second try. This takes minutes, so the gate doesn't run it. After `stet build`:
#
#     PROGRAM=tmp/main PORT=0 slow/ask_again.py
import pathlib
import sys

sys.path.insert(0, str(pathlib.Path(__file__).parent.parent / "test"))
from extra_adults import TWO_FOR_EACH_AGE, Center, check

for seed in (2, 4):
    check(Center(TWO_FOR_EACH_AGE, leeway=4, seed=seed), lambda room, monday: 1, max_adults=4, spot_checks=0)
