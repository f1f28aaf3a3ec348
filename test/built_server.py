# Starts the built server for a script, and calls it as the page does.
import contextlib, http.cookiejar, json, os, pathlib, re, shutil, subprocess, tempfile, time, urllib.error, urllib.request, uuid

url = os.environ["URL"]
password = "a-long-password"


class Client:
    def __init__(self):
        self.opener = urllib.request.build_opener(urllib.request.HTTPCookieProcessor(http.cookiejar.CookieJar()))

    # Checks the reply's status and that it has these words, and returns its text.
    def expect(self, status, words, export, /, **arguments):
        headers = {"content-type": "application/json", "origin": url, "idempotency-key": str(uuid.uuid4())}
        request = urllib.request.Request(f"{url}/_calls/{export}", json.dumps(arguments).encode(), headers)
        try:
            reply = self.opener.open(request, timeout=60)
        except urllib.error.HTTPError as refusal:
            reply = refusal
        text = reply.read().decode()
        assert reply.status == status and words in text, (export, reply.status, text[:200])
        return text

    def send(self, export, /, **arguments):
        return json.loads(self.expect(200, "", export, **arguments))

    # Calls `expect`, and prints how long that took.
    def timed(self, status, words, export, /, **arguments):
        began = time.monotonic()
        text = self.expect(status, words, export, **arguments)
        seconds = time.monotonic() - began
        print(f"{export}: {status} in {seconds:.3f} s")
        return text, seconds

    # A call should take milliseconds, so this leaves room for a slow machine.
    def expect_quickly(self, status, words, export, /, **arguments):
        text, seconds = self.timed(status, words, export, **arguments)
        assert seconds < 3, f"{export} took {seconds:.1f} s"
        return text

    def send_quickly(self, export, /, **arguments):
        return json.loads(self.expect_quickly(200, "", export, **arguments))


def signed_in(name):
    client = Client()
    client.send("account/sign_in", email=f"{name}@example.com", password=password)
    return client


def wait_for(what, find):
    for _ in range(1500):
        with contextlib.suppress(OSError):
            if found := find():
                return found
        time.sleep(0.02)
    raise SystemExit(f"Gave up waiting for {what}.")


# Waits until the log has this many invitations, and returns their codes in order.
def invitation_codes(log, count):
    def all_codes():
        codes = re.findall(r"/reset#([\w.-]+)", pathlib.Path(log).read_text())
        return codes if len(codes) == count else None

    return wait_for(f"{count} invitations", all_codes)


# Gives the path of the server's log, which has its mail too. The host is `signed_in("host")`.
# `saved` is an archive of a data folder to start on.
@contextlib.contextmanager
def running(saved=None):
    with tempfile.TemporaryDirectory() as folder, open(f"{folder}/log", "w") as log:
        if saved:
            shutil.unpack_archive(saved, f"{folder}/data")
        settings = {"DATA": f"{folder}/data", "SMTP": "log", "ADMIN_EMAIL": "host@example.com", "ADMIN_PASSWORD": password}
        server = subprocess.Popen([os.environ["PROGRAM"]], env=os.environ | settings, stdout=log, stderr=log)
        try:
            wait_for("the server", lambda: urllib.request.urlopen(f"{url}/healthz", timeout=5))
            yield log.name
        finally:
            server.terminate()
            server.wait()
