"""Runs the built server and a real Chromium, for what a scene can't see: time, and raw storage."""
import contextlib, fcntl, http.client, json, os, re, shutil, signal, subprocess, sys, tempfile, time, uuid

PASSWORD = "a-long-password"
PORT = int(os.environ["PORT"])
URL = f"http://127.0.0.1:{PORT}"


def wait_for(what, find):
    deadline = time.monotonic() + 60
    while time.monotonic() < deadline:
        with contextlib.suppress(ConnectionError):
            if found := find():
                return found
        time.sleep(0.05)
    sys.exit(f"gave up waiting for {what}")


class Person:
    cookie = ""

    def call(self, export, **arguments):
        connection = http.client.HTTPConnection("127.0.0.1", PORT, timeout=60)
        headers = {"Content-Type": "application/json", "Idempotency-Key": str(uuid.uuid4()),
                   "Origin": URL, "Cookie": self.cookie}
        connection.request("POST", f"/_calls/{export}", json.dumps(arguments), headers)
        reply = connection.getresponse()
        body = reply.read()
        assert reply.status < 300, (export, reply.status, body)
        cookies = [line.split(";")[0] for line in reply.headers.get_all("Set-Cookie", [])]
        self.cookie = "; ".join(cookies) or self.cookie
        return json.loads(body or "null")


class Server:
    def __init__(self, program, folder):
        self.log = os.path.join(folder, "log")
        settings = {"DATA": os.path.join(folder, "data"), "SMTP": "log", "SITE_URL": URL,
                    "ADMIN_EMAIL": "admin@example.com", "ADMIN_PASSWORD": PASSWORD}
        with open(self.log, "w") as log:
            self.process = subprocess.Popen([program], env=os.environ | settings, stdout=log, stderr=log)

    def signed_in(self, name):
        person = Person()
        details = {"email": f"{name}@example.com", "password": PASSWORD}
        wait_for("the server", lambda: [person.call("account/sign_in", **details)])
        return person

    def joined(self, name):
        person, details = Person(), {"name": name, "email": f"{name}@example.com", "password": PASSWORD}
        person.call("account/join", code=None, **details)
        mail = re.compile(rf'to "{name}@example.com".*\n.* mail: +(\S+)\n')
        code = wait_for("a mailed code", lambda: mail.search(open(self.log).read()))[1]
        person.call("account/join", code=code, **details)
        return person

    def reset_link(self, name):
        Person().call("reset/send_link", email=f"{name}@example.com")
        mail = re.compile(rf'to "{name}@example.com".*\n.* mail: +\S*(/reset#\w+)\W')
        return wait_for("a mailed link", lambda: mail.search(open(self.log).read()))[1]


class Tab:
    """Speaks the DevTools protocol, which Chromium reads from descriptor 3 and writes to 4."""

    def __init__(self, chromium, folder):
        (theirs_in, ours_out), (ours_in, theirs_out) = os.pipe(), os.pipe()
        ends = [fcntl.fcntl(end, fcntl.F_DUPFD, 10) for end in (theirs_in, theirs_out)]
        self.process = subprocess.Popen(
            [chromium, "--headless", "--no-sandbox", "--remote-debugging-pipe", "--window-size=1280,900",
             "--disable-background-networking", f"--user-data-dir={folder}/browser"],
            preexec_fn=lambda: [os.dup2(end, 3 + i) for i, end in enumerate(ends)],
            close_fds=False, stderr=subprocess.DEVNULL)
        for end in [theirs_in, theirs_out, *ends]:
            os.close(end)
        self.out, self.back, self.unread, self.count, self.session = ours_out, ours_in, b"", 0, {}
        self.open_another()

    def open_another(self):
        self.session = {}
        target = self.send("Target.createTarget", url="about:blank")
        self.session = self.send("Target.attachToTarget", flatten=True, **target)

    def send(self, method, **params):
        self.count += 1
        message = {"id": self.count, "method": method, "params": params} | self.session
        os.write(self.out, json.dumps(message).encode() + b"\0")
        while True:
            while b"\0" not in self.unread:
                self.unread += os.read(self.back, 1 << 16) or sys.exit("Chromium has stopped")
            text, self.unread = self.unread.split(b"\0", 1)
            if (reply := json.loads(text)).get("id") == self.count:
                return reply.get("result", {})

    def run(self, script):
        """Gives None if the script throws, or the page is between two documents."""
        reply = self.send("Runtime.evaluate", expression=script, awaitPromise=True, returnByValue=True)
        return None if "exceptionDetails" in reply else reply.get("result", {}).get("value")

    def visit(self, path):
        self.run("window.isLeaving = true")
        self.send("Page.navigate", url=URL + path)
        wait_for(path, lambda: self.run("!window.isLeaving"))

    def wait_for_text(self, text):
        wait_for(text, lambda: self.run(f"document.body.innerText.includes({json.dumps(text)})"))

    def find(self, selector, text=""):
        """Waits for an element, and gives a script that stands for it."""
        script = (f"[...document.querySelectorAll({json.dumps(selector)})]"
                  f".find(it => it.textContent.includes({json.dumps(text)}))")

        # The server draws a screen first, and a press may be lost until the page's script has it.
        is_taken_over = "document.readyState == 'complete' && !!history.state && !document.body.ariaBusy"
        wait_for(f"{selector} {text}", lambda: self.run(f"{is_taken_over} && !!{script}"))
        return script

    def click(self, text):
        self.run(self.find("button, a", text) + ".click()")

    def type(self, label, text):
        self.run(self.find("label", label) + ".querySelector('input, textarea').select()")
        self.run(self.find("label", label) + ".querySelector('input, textarea').focus()")
        self.send("Input.insertText", text=text)

    def sign_in(self, name):
        self.type("Email", f"{name}@example.com")
        self.type("Password", PASSWORD)
        self.click("Sign in")
        self.wait_for_text("Sign out")


@contextlib.contextmanager
def running():
    chromium = shutil.which("chromium") or shutil.which("google-chrome")
    if not chromium:
        with open(os.environ["SKIP_FILE"], "w") as reason:
            reason.write("Chromium isn't on the PATH.")
        sys.exit()

    signal.signal(signal.SIGALRM, lambda *_: sys.exit("gave up after five minutes"))
    signal.alarm(300)
    with tempfile.TemporaryDirectory(ignore_cleanup_errors=True) as folder, contextlib.ExitStack() as stack:
        def stopped_at_the_end(part):
            stack.callback(part.process.wait)
            stack.callback(part.process.terminate)
            return part

        yield stopped_at_the_end(Server(os.environ["PROGRAM"], folder)), stopped_at_the_end(Tab(chromium, folder))
