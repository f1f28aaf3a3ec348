#!/usr/bin/env python3
# Fifty guests accept under one name of the greatest length, so the last has to try every number.
# This checks that each gets the right one, and that no change which looks at the names is slow.
from built_server import Client, invitation_codes, password, running, signed_in

name = "ᾷ" * 40  # Comparing spells this one character out as three.
guests = 50

with running() as log:
    host = signed_in("host")
    for number in range(guests):
        host.send("people/invite", name=name, email=f"guest{number}@example.com")

    for code in invitation_codes(log, guests):
        Client().expect_quickly(200, "", "reset/set_password", code=code, password=password)

    members = {account["name"]: account["id"] for account in host.send("people/list")}
    numbered = [f"{name[:38 if number < 10 else 37]} {number}" for number in range(2, guests + 1)]
    assert sorted(members) == sorted(["Host", name] + numbered)

    last = numbered[-1]
    host.expect_quickly(200, "", "people/remove", id=members[last])
    host.expect_quickly(400, "already has that name", "people/invite", name=last, email="late@example.com")
    host.expect_quickly(400, "already has that name", "account/rename", name={"was": "Host", "now": last})
    host.expect_quickly(200, "", "people/let_in", id=members[last])
