#!/usr/bin/env python3
# Only a request's 2 MB limits a line of themes. This sends the longest lines to the built server,
# whose other callers wait meanwhile, and checks that each gets its proper answer.
import http.cookiejar, json, os, subprocess, tempfile, time, urllib.error, urllib.request, uuid

url = os.environ["URL"]
opener = urllib.request.build_opener(urllib.request.HTTPCookieProcessor(http.cookiejar.CookieJar()))


def call(name, **arguments):
    headers = {"content-type": "application/json", "origin": url, "idempotency-key": str(uuid.uuid4())}
    request = urllib.request.Request(f"{url}/_calls/{name}", json.dumps(arguments).encode(), headers)
    try:
        reply = opener.open(request, timeout=60)
    except urllib.error.HTTPError as refusal:
        reply = refusal
    return reply.status, reply.read().decode()


def expect(status, words, name, **arguments):
    began = time.monotonic()
    reply = call(name, **arguments)
    print(f"{name}: {reply[0]} in {time.monotonic() - began:.2f} s")
    assert reply[0] == status and words in reply[1], reply


def wait_for_server():
    for _ in range(300):
        try:
            return opener.open(f"{url}/healthz", timeout=5)
        except OSError:
            time.sleep(0.1)
    raise SystemExit("The server didn't start.")


repeated = "a," * 999_000
different = ",".join(str(number) for number in range(300_000))

with tempfile.TemporaryDirectory() as folder:
    settings = {"DATA": f"{folder}/data", "ADMIN_EMAIL": "host@example.com", "ADMIN_PASSWORD": "a-long-password"}
    server = subprocess.Popen([os.environ["PROGRAM"]], env=os.environ | settings)
    try:
        wait_for_server()
        expect(200, "", "account/sign_in", email="host@example.com", password="a-long-password")
        expect(200, "", "themes/add", typed=repeated)
        expect(400, "50 themes", "themes/add", typed=different)
        expect(400, "40 characters", "themes/add", typed="a" * 1_999_000)
        expect(200, "", "notebook/add", card={"text": "Repeated", "themes": [repeated]})
        expect(400, "six themes", "notebook/add", card={"text": "Different", "themes": [different]})
        cards = [{"text": "Different", "themes": [different]}]
        expect(400, "six themes", "steps/offer", number=1, cards=cards, note="")
    finally:
        server.terminate()
        server.wait()
