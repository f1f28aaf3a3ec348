#!/usr/bin/env python3
# Only a request's 2 MB limits how many themes are sent at once. This sends the most to the built server,
# whose other callers wait meanwhile, and checks that each gets its proper answer.
from built_server import running, signed_in

repeated = "a," * 999_000
lines = "a\r\n" * 399_000
different = ",".join(str(number) for number in range(300_000))

with running():
    host = signed_in("host")
    host.timed(200, "", "themes/add", typed=repeated)
    host.timed(200, "", "themes/add", typed=lines)
    host.timed(400, "50 themes", "themes/add", typed=different)
    host.timed(400, "40 characters", "themes/add", typed="a" * 1_999_000)
    host.timed(200, "", "notebook/add", card={"text": "Repeated", "themes": [repeated]})
    host.timed(400, "six themes", "notebook/add", card={"text": "Different", "themes": [different]})
    cards = [{"text": "Different", "themes": [different]}]
    host.timed(400, "six themes", "steps/offer", number=1, cards=cards, note="")
