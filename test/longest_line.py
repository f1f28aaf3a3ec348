#!/usr/bin/env python3
# Only a request's 2 MB limits a line of themes. This sends the longest lines to the built server,
# whose other callers wait meanwhile, and checks that each gets its proper answer.
import time
from built_server import running, signed_in

repeated = "a," * 999_000
lines = "a\r\n" * 399_000
different = ",".join(str(number) for number in range(300_000))


def expect(status, words, export, **arguments):
    began = time.monotonic()
    host.expect(status, words, export, **arguments)
    print(f"{export}: {status} in {time.monotonic() - began:.2f} s")


with running():
    host = signed_in("host")
    expect(200, "", "themes/add", typed=repeated)
    expect(200, "", "themes/add", typed=lines)
    expect(400, "50 themes", "themes/add", typed=different)
    expect(400, "40 characters", "themes/add", typed="a" * 1_999_000)
    expect(200, "", "notebook/add", card={"text": "Repeated", "themes": [repeated]})
    expect(400, "six themes", "notebook/add", card={"text": "Different", "themes": [different]})
    cards = [{"text": "Different", "themes": [different]}]
    expect(400, "six themes", "steps/offer", number=1, cards=cards, note="")
