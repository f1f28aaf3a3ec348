#!/usr/bin/env python3
# before_activity.zip is a data folder that the last release without "Last active" saved. In it, the
# host started a round, and then at two-second gaps Ann passed, Di offered and Cy became Wren.
import pathlib
from built_server import running, signed_in


def times():
    return {account["name"]: account["last_active"] for account in host.send("people/list")}


with running(saved=pathlib.Path(__file__).with_suffix(".zip")):
    host = signed_in("host")
    before = times()
    passed, offered = {"at": "2027-01-09T06:16:14.245Z"}, {"at": "2027-01-09T06:16:16.247Z"}
    assert before == {"Host": "not_yet", "Ann": passed, "Bo": "not_yet", "Wren": "not_yet", "Di": offered}, before

    signed_in("bo").send("steps/cut", number=1, kept=[0, 1, 2], note="")
    cut = {"at": host.send("rounds/latest")["turns"][1]["taken"]}
    assert times() == before | {"Bo": cut}, times()
