"""Starts the built server and calls it, for the scripts in this folder."""
import contextlib, http.cookiejar, json, os, re, subprocess, tempfile, time, urllib.request, uuid

URL = os.environ["URL"]
browser = urllib.request.build_opener(
    urllib.request.ProxyHandler({}), urllib.request.HTTPCookieProcessor(http.cookiejar.CookieJar())
)


def call(export, **arguments):
    headers = {"Content-Type": "application/json", "Origin": URL, "Idempotency-Key": str(uuid.uuid4())}
    request = urllib.request.Request(f"{URL}/_calls/{export}", json.dumps(arguments).encode(), headers)
    began = time.monotonic()
    reply = browser.open(request, timeout=30).read()
    print(f"{export}: {time.monotonic() - began:.2f} s")
    return json.loads(reply or "null")


def number(serial):
    values = [31, 15, 30, 31] + [int(digit) for digit in f"{serial:06}"]
    return f"TEST{serial:06}{sum(value << i for i, value in enumerate(values)) % 11 % 10}"


def wait_for(pattern, log):
    for _ in range(300):
        if found := re.search(pattern, open(log).read(), re.MULTILINE):
            return found
        time.sleep(0.1)
    raise TimeoutError(f"the server never printed {pattern}")


def sign_in_as_admin():
    call("account/sign_in", email="admin@example.com", password="a-long-password")


def sign_in_for(importer, log):
    position = {"role": "importer", "importer_id": importer}
    call("people/invite", name="Ann", email="ann@example.com", position=position)
    call("reset/set_password", code=wait_for(r"/reset#([\w.-]+)", log)[1], password="a-long-password")
    call("account/sign_in", email="ann@example.com", password="a-long-password")


# Issues an invoice, and returns it as it's read back.
def invoice(importer, last_day):
    preview = call("invoicing/preview", request={"importer_id": importer, "last_day": str(last_day)})
    sheet = call("invoices/issued", number=call("invoicing/issue", seen=preview["receipt"]))["sheet"]
    assert sheet == preview["sheet"]
    return sheet


# Runs a server that has no data yet, and gives the path of its log.
@contextlib.contextmanager
def new_server():
    with tempfile.TemporaryDirectory() as folder:
        settings = {**os.environ, "ADMIN_EMAIL": "admin@example.com", "ADMIN_PASSWORD": "a-long-password"}
        log = os.path.join(folder, "log")
        with open(log, "w") as output:
            server = subprocess.Popen(
                [os.environ["PROGRAM"]], cwd=folder, env={**settings, "SMTP": "log"}, stdout=output, stderr=output
            )
        try:
            wait_for("^ready", log)
            yield log
        finally:
            server.terminate()
            server.wait()
