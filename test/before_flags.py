#!/usr/bin/env python3
# before_flags.zip is a data folder that the last release without flags saved. In it, Di lists
# spiders and non-con, Ann has offered A to E, and Bo has kept A, B and C. This finishes that round.
import pathlib
from built_server import running, signed_in

with running(saved=pathlib.Path(__file__).with_suffix(".zip")):
    cy, di = signed_in("cy"), signed_in("di")
    board = di.send("rounds/latest")
    assert (board["kept"], board["flags"], board["flags_left"]) == ([0, 1, 2], [], 2), board
    assert not board["is_reading"], board

    di.send("flags/add", number=1, position=0, named="spiders")
    cy.expect(400, "has been flagged", "steps/pick", number=1, winner=0, note="")
    cy.send("steps/pick", number=1, winner=1, note="")
    board = di.send("rounds/latest")
    assert (board["winner"], board["flags"]) == (1, [{"position": 0, "theme": "spiders"}]), board
