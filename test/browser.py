"""A Chromium to try the exported code in, and the running of a script's checks."""
import concurrent.futures
import http.server
import json
import math
import os
import pathlib
import queue
import shutil
import signal
import subprocess
import sys
import tempfile
import threading

FRAMES = pathlib.Path(__file__).with_name("frames.js").read_text()


def chromium_or_skip():
    chromium = os.environ.get("CHROME_PATH") or shutil.which("chromium")
    if not chromium:
        pathlib.Path(os.environ["SKIP_FILE"]).write_text("Chromium isn't installed.")
        sys.exit(0)
    return chromium


def check_all(checks):
    """Runs the checks a few at a time, and ends the script. Each is a function that returns a line
    on what it tried, and a list of what was wrong."""
    chromium_or_skip()
    with concurrent.futures.ThreadPoolExecutor(3) as pool:
        results = list(pool.map(lambda check: check(), checks))
    for summary, wrong in results:
        print(f"{summary}: {len(wrong)} wrong", *wrong[-5:], sep="\n  ")
    sys.exit(1 if any(wrong for _, wrong in results) else 0)


def run(script, given, scaling=1, zoom=1, answer=lambda path: None):
    """Runs `script` in Chromium as the body of an async function of `given`, and returns its result.
    `scaling` is the display's and `zoom` is the browser's own, both as ratios such as 1.1.
    `answer` gives the content type and the bytes for any other path that the page asks for."""
    page = f"""<!doctype html><body style="margin: 0"><script>
      {FRAMES}
      (async given => {{ {script} }})({json.dumps(given, default=vars)})
        .then(result => ({{ result }}), error => ({{ error: `${{error}}` }}))
        .then(outcome => fetch("/", {{ method: "POST", body: JSON.stringify(outcome) }}));
    </script>"""
    outcomes = queue.Queue()

    class Handler(http.server.BaseHTTPRequestHandler):
        def do_GET(self):
            found = ("text/html", page.encode()) if self.path == "/" else answer(self.path)
            self.send_response(200 if found else 404)
            self.send_header("Content-Type", found[0] if found else "text/plain")
            self.end_headers()
            self.wfile.write(found[1] if found else b"")

        def do_POST(self):
            outcome = json.loads(self.rfile.read(int(self.headers["Content-Length"])))
            self.send_response(204)
            self.end_headers()
            outcomes.put(outcome)

        def log_message(self, *_):
            pass

    with http.server.ThreadingHTTPServer(("127.0.0.1", 0), Handler) as server, \
            tempfile.TemporaryDirectory(ignore_cleanup_errors=True) as profile:
        threading.Thread(target=server.serve_forever, daemon=True).start()
        preferences = pathlib.Path(profile, "Default", "Preferences")
        preferences.parent.mkdir()
        level = math.log(zoom, 1.2)
        preferences.write_text(json.dumps({"partition": {"default_zoom_level": {"x": level}}}))
        chromium = subprocess.Popen(
            [chromium_or_skip(), "--headless", "--no-sandbox", f"--user-data-dir={profile}",
             f"--force-device-scale-factor={float(scaling)}", f"http://127.0.0.1:{server.server_port}/"],
            stdout=subprocess.DEVNULL, stderr=subprocess.DEVNULL, start_new_session=True,
        )
        try:
            outcome = outcomes.get(timeout=180)
        finally:
            os.killpg(chromium.pid, signal.SIGKILL)
            chromium.wait()
            server.shutdown()

    if "error" in outcome:
        raise RuntimeError(outcome["error"])
    return outcome["result"]
