#!/usr/bin/env python3
# Fills twelve members' lists and a notebook to their limits, with the themes that take longest to
# compare, and checks that every query is still quick, and that the offerer can still offer. It then
# adds a year of rounds in which all five prompts were flagged, and checks again.
from built_server import Client, invitation_codes, password, running, signed_in


# Matching spells this one character out as eighteen.
def theme(number):
    return "\ufdfa" * 35 + f"{number:05}"


def invited(name, earlier_invitations):
    host.send("people/invite", name=name, email=f"{name}@example.com")
    code = invitation_codes(log, earlier_invitations + 1)[-1]
    Client().send("reset/set_password", code=code, password=password)
    return signed_in(name)


def try_every_query():
    for query in """
        account/me archive/list archive/this_month notebook/list people/list rounds/latest rounds/next
        themes/known themes/mine turns/by_hosts turns/coming turns/mine turns/past
    """.split():
        host.send_quickly(query)
    for query in ["rounds/one", "stories/list"]:
        host.send_quickly(query, number=1)


with running() as log:
    host = signed_in("host")
    members = [host] + [invited(f"writer{number}", number) for number in range(11)]
    for number, member in enumerate(members):
        member.send("themes/add", typed=",".join(theme(number * 50 + i) for i in range(50)))

    cards = [{"text": f"Idea {n}", "themes": [theme(1000 + n * 6 + i) for i in range(6)]} for n in range(100)]
    cards[99]["themes"][5] = theme(599)
    for card in cards:
        host.send("notebook/add", card=card)

    host.send("hosting/start", month=host.send("rounds/next")["months"][0])
    try_every_query()
    assert [listed["clashes"] for listed in host.send("notebook/list")] == [[theme(599)]] + [[]] * 99
    host.expect(400, "won't write", "steps/offer", number=1, cards=cards[95:], note="")
    untagged = [{**card, "themes": card["themes"][:5]} for card in cards[:5]]
    host.expect(400, "left off", "steps/offer", number=1, cards=untagged, note="")
    host.send_quickly("steps/offer", number=1, cards=cards[:5], note="", from_notebook=True)
    try_every_query()
    host.send("hosting/call_off", number=1, due="cut")
    try_every_query()

    def long_card(number):
        return {"text": "\ufdfa" * 275 + f"{number:05}", "themes": ["fluff"]}

    by_name = {member.send("account/me")["name"]: member for member in members}
    for number in range(2, 14):
        host.send("hosting/start", month=host.send("rounds/next")["months"][0], reading="two_days")
        offerer = by_name[host.send("rounds/latest")["turns"][0]["name"]]
        five = [long_card(number * 5 + i) for i in range(5)]
        offerer.send_quickly("steps/offer", number=number, cards=five, note="")
        for position in range(5):
            members[position].send_quickly("flags/add", number=number, position=position, named=theme(599))
        host.send("hosting/call_off", number=number, due="cut")

    host.send("notebook/add", card=long_card(10))
    host.send_quickly("hosting/start", month=host.send("rounds/next")["months"][0])
    try_every_query()
    assert host.send("notebook/list")[0]["clashes"] == [theme(599)]
