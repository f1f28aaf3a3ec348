#!/usr/bin/env python3
# Fifty guests accept under one name of the greatest length, so the last has to try every number.
# This checks that each gets the right one, and that no change which looks at the names is slow.
import pathlib, re, time
from built_server import Client, password, running, signed_in, wait_for

name = "ᾷ" * 40  # Comparing spells this one character out as three.
guests = 50


# A change should take milliseconds, so this leaves room for a slow machine.
def quickly(client, status, words, export, /, **arguments):
    began = time.monotonic()
    client.expect(status, words, export, **arguments)
    seconds = time.monotonic() - began
    print(f"{export}: {seconds:.3f} s")
    assert seconds < 3, f"{export} took {seconds:.1f} s"


def all_codes():
    codes = re.findall(r"/reset#([\w.-]+)", pathlib.Path(log).read_text())
    return codes if len(codes) == guests else None


with running() as log:
    host = signed_in("host")
    for number in range(guests):
        host.send("people/invite", name=name, email=f"guest{number}@example.com")

    for code in wait_for("the invitations", all_codes):
        quickly(Client(), 200, "", "reset/set_password", code=code, password=password)

    members = {account["name"]: account["id"] for account in host.send("people/list")}
    numbered = [f"{name[:38 if number < 10 else 37]} {number}" for number in range(2, guests + 1)]
    assert sorted(members) == sorted(["Host", name] + numbered)

    last = numbered[-1]
    quickly(host, 200, "", "people/remove", id=members[last])
    quickly(host, 400, "already has that name", "people/invite", name=last, email="late@example.com")
    quickly(host, 400, "already has that name", "account/rename", name={"was": "Host", "now": last})
    quickly(host, 200, "", "people/let_in", id=members[last])
