#!/usr/bin/env python3
"""Times "Hint" and "Suggest cages" on the built site in Chromium, since a page test's clock is simulated."""
import http.server, json, os, queue, shutil, signal, subprocess, sys, tempfile, threading

LIMIT_MS = 1000
EVERYONE = ["sweeper", "cats", "pigeons", "mice", "ants"]


def night(*doors, piles=(6, 6, 6, 6)):
    return {"cages": [{"open_to": it, "piles": piles} for it in doors]}


FIRST = night(EVERYONE, ["sweeper", "pigeons", "mice", "ants"], ["mice"])
ALONE = [night(["sweeper"], ["cats"], ["pigeons"]), night(["mice"], ["ants"], [])]
SHUT = night([], [], [])
CRUMBS = night(["sweeper", "mice"], ["cats", "ants"], ["pigeons", "ants"], piles=(1, 0, 1, 1))


def case(name, button, nights):
    phase = "dawn" if len(nights) == 5 else "dusk"
    square = {"place": "town", "number": 923}
    study = {"square": square, "phase": phase, "plan": FIRST, "nights": nights, "sketch": {"links": []}}
    answer = ".answer p" if button == "Hint" else ".suggestion p"
    return {"name": name, "button": button, "study": study, "answer": answer}


CASES = [
    case("712,900 webs", "Hint", [FIRST]),
    case("712,900 webs", "Suggest cages", [FIRST]),
    case("an empty notebook", "Suggest cages", []),
    case("12 cages that show nothing", "Suggest cages", [SHUT] * 4),
    case("15 cages that settle every diet and no scare", "Hint", (ALONE * 3)[:5]),
    case("15 cages that settle little", "Hint", [SHUT, CRUMBS, CRUMBS, CRUMBS, FIRST]),
]

# Each case is tried on a freshly loaded page. Other scripts and tests share the machine, so a case
# that's too slow gets two more tries.
DRIVER = """<body><script type="module">
const until = async found => {
  while (!found()) await new Promise(resolve => setTimeout(resolve, 2));
  return found();
};
const results = [];
for (const it of %s) {
  let ms = Infinity, said;
  for (let tries = 0; tries < 3 && ms >= %d; tries++) {
    localStorage.setItem("study", JSON.stringify(it.study));
    const frame = document.body.appendChild(Object.assign(document.createElement("iframe"), { src: "/" }));
    const all = selector => [...frame.contentDocument.querySelectorAll(selector)];
    const button = await until(() => all("button").find(b => b.textContent.trim() == it.button));
    const start = performance.now();
    button.click();
    said = await until(() => all(it.answer)[0]?.textContent.trim());
    ms = performance.now() - start;
    frame.remove();
  }
  results.push([ms, `${it.button}, with ${it.name}: ${said}`]);
}
fetch("/", { method: "POST", body: JSON.stringify(results) });
</script>""" % (json.dumps(CASES), LIMIT_MS)

reports = queue.Queue()


class Site(http.server.SimpleHTTPRequestHandler):
    def __init__(self, *args):
        super().__init__(*args, directory=os.environ["SITE"])

    def do_GET(self):
        if self.path != "/driver":
            return super().do_GET()
        self.send_response(200)
        self.send_header("Content-Type", "text/html")
        self.end_headers()
        self.wfile.write(DRIVER.encode())

    def do_POST(self):
        reports.put(json.loads(self.rfile.read(int(self.headers["Content-Length"]))))
        self.send_response(204)
        self.end_headers()

    def log_message(self, *args):
        pass


server = http.server.ThreadingHTTPServer(("127.0.0.1", 0), Site)
threading.Thread(target=server.serve_forever, daemon=True).start()
chromium = os.environ.get("CHROME_PATH") or shutil.which("chromium") or sys.exit("Chromium wasn't found.")
with tempfile.TemporaryDirectory(ignore_cleanup_errors=True) as profile:
    flags = ["--headless", "--disable-background-networking", f"--user-data-dir={profile}"]
    if os.geteuid() == 0:
        flags.append("--no-sandbox")  # Chromium has none for root.
    address = f"http://127.0.0.1:{server.server_port}/driver"
    browser = subprocess.Popen([chromium, *flags, address], stderr=subprocess.DEVNULL, start_new_session=True)
    try:
        results = reports.get(timeout=55)
    finally:
        os.killpg(browser.pid, signal.SIGKILL)
        browser.wait()

for ms, what in results:
    print(f"{ms:5.0f} ms  {what}")
sys.exit(any(ms >= LIMIT_MS for ms, _ in results))
