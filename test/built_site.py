#!/usr/bin/env python3
"""Plays the built site in Chromium, since only there does a real worker set the puzzle, or a busy tab fall behind."""
import base64
import copy
import functools
import http.server
import itertools
import json
import os
import shutil
import subprocess
import sys
import tempfile
import threading
import time


class QuietHandler(http.server.SimpleHTTPRequestHandler):
    def log_message(self, *_):
        pass


class Browser:
    """Talks to Chromium's debugger, which reads from descriptor 3 and writes to 4."""

    def __init__(self, program, profile):
        flags = ["--headless", "--no-sandbox", "--remote-debugging-pipe", f"--user-data-dir={profile}"]
        command = ["sh", "-c", 'exec "$@" 3<&0 4>&1 >/dev/null 2>&1', "sh", program, *flags]
        self.process = subprocess.Popen(command, stdin=subprocess.PIPE, stdout=subprocess.PIPE)
        self.ids = itertools.count(1)
        self.attach_to_new_window()

    def attach_to_new_window(self):
        self.session = {}
        target = self.call("Target.createTarget", url="about:blank", newWindow=True)["targetId"]
        self.session = self.call("Target.attachToTarget", targetId=target, flatten=True)

    def another_window(self):
        other = copy.copy(self)
        other.attach_to_new_window()
        return other

    def send(self, method, **params):
        """Doesn't wait for the reply, which a busy window would hold up."""
        message = {"id": next(self.ids), "method": method, "params": params, **self.session}
        self.process.stdin.write(json.dumps(message).encode() + b"\0")
        self.process.stdin.flush()
        return message["id"]

    def call(self, method, **params):
        sent = self.send(method, **params)
        while True:
            reply = json.loads(self.read_message())
            if reply.get("id") == sent:
                return reply.get("result", {})

    def read_message(self):
        message = bytearray()
        while (byte := self.process.stdout.read(1)) not in (b"\0", b""):
            message += byte
        return message

    def evaluate(self, script):
        return self.call("Runtime.evaluate", expression=script).get("result", {}).get("value")

    def wait_for(self, script):
        deadline = time.time() + 40
        while not self.evaluate(script):
            assert time.time() < deadline, f"{script}\n{self.evaluate('document.body.innerText')}"
            time.sleep(0.02)

    def click(self, words, times=1):
        button = f"[...document.querySelectorAll('button')].find(it => it.innerText.trim() == '{words}')"
        self.wait_for(f"!!{button}")
        self.evaluate(f"for (let it = {button}, count = 0; count < {times}; count++) it.click()")

    def choose(self, whose):
        self.evaluate(f"[...document.querySelectorAll('.ticket strong')].find(it => it.innerText == '{whose}’s').click()")

    def type(self, keys):
        for key in keys:
            self.send("Input.dispatchKeyEvent", type="keyDown", key=key, text=key)
            self.send("Input.dispatchKeyEvent", type="keyUp", key=key)
            time.sleep(0.1)

    def wait_for_texts(self, selector, expected):
        self.wait_for(f"[...document.querySelectorAll('{selector}')].map(it => it.textContent).join(' ') == '{expected}'")

    def close(self):
        self.session = {}
        self.call("Browser.close")
        self.process.wait(20)


def open_raffle(browser, address):
    started = time.time()
    browser.evaluate("document.body.replaceChildren()")
    browser.call("Page.navigate", url=address)
    browser.wait_for(f"location.href == '{address}' && !!document.querySelector('.ticket')")
    print(f"{address.split('?')[1]} opened in {time.time() - started:.1f} s")


def solve_by_hints(browser, address):
    """Returns the digits of the finished grid."""
    open_raffle(browser, address)
    browser.click("Hint")
    while not browser.evaluate("!!document.querySelector('.prizes')"):
        for words in ["Give me a hint", "Show me how", "Pencil that in"]:
            browser.click(words)
        browser.wait_for("!document.querySelector('.conclusion')")
    return browser.evaluate("[...document.querySelectorAll('.digit')].map(it => it.textContent).join('')")


def consider(browser, address, names):
    """Returns what the page says of these tickets together, and the seconds that the last one took."""
    open_raffle(browser, address)
    browser.click("List the numbers that fit")
    browser.choose(names[0])
    for name in names[1:]:
        started = time.time()
        browser.click(f"{name}’s")
        browser.wait_for(f"!!document.querySelector('[aria-label=\"With {name}’s\"][aria-pressed=true]')")
    seconds = time.time() - started
    print(f"{', '.join(names)} took {seconds:.2f} s")
    return browser.evaluate("document.querySelector('.tally').innerText"), seconds


def strike_on_a_full_shelf(browser, address, is_inherited):
    """Saves 100 raffles with every number struck, and brings one of Mum's 8,100 back in the last."""
    open_raffle(browser, address)
    all_struck = base64.b64encode(b"\0\xfc" + b"\xff" * 1248).decode()
    pad = {"marks": [{"maybes": list(range(10))}] * 25, "struck": [[ticket, all_struck] for ticket in range(10)]}
    kept = [{"choice": {"seed": seed, "grade": "tricky"}, "pad": pad} for seed in range(102, 2, -1)]
    records = {f"raffles/tricky/{it['choice']['seed']}/{at + 1}": it for at, it in enumerate(kept)}
    texts = {key: json.dumps(it) for key, it in ({"raffles": {"kept": kept}} if is_inherited else records).items()}
    browser.evaluate(f"localStorage.clear(); Object.assign(localStorage, {json.dumps(texts)})")
    open_raffle(browser, address)
    mums = "[...document.querySelectorAll('.ticket')].find(it => it.querySelector('strong').innerText == 'Mum’s')"
    browser.evaluate(f"{mums}.click()")
    for words in ["List the numbers that fit", "Show all 8,100"]:
        browser.click(words)
    browser.evaluate("document.querySelector('#strike-out').click()")
    browser.wait_for("document.querySelectorAll('.numbers s').length == 8100")
    started = time.time()
    browser.evaluate("document.querySelector('#number-5824').click()")
    browser.wait_for(f"{mums}.innerText.includes(' 1 left')")
    print(f"A strike on a full shelf took {time.time() - started:.2f} s")
    open_raffle(browser, address)
    assert browser.evaluate(f"{mums}.querySelector('.left').innerText") == "1 left"
    assert browser.evaluate("""Object.values(localStorage).join().match(/"pad"/g).length""") == 100


def play_in_full_storage(browser, address):
    """A change that needs no more room is saved, and one that does is warned of."""
    browser.evaluate("localStorage.clear()")
    open_raffle(browser, address)
    browser.type("8192")
    browser.wait_for_texts(".digit", "8 1 9 2")
    browser.evaluate("""for (let size = 1 << 23, filler = ''; size > 0; size >>= 1) {
        try { filler = localStorage.filler = filler + 'x'.repeat(size) } catch {}
    }""")
    for words in ["Clear", "Undo", "4"]:
        browser.click(words)
    browser.wait_for_texts(".digit", "8 1 9 4")
    warning = """document.body.innerText.includes("couldn't be saved")"""
    assert not browser.evaluate(warning)
    browser.choose("Ivy")
    browser.type("1")
    browser.wait_for(warning)
    open_raffle(browser, address)
    browser.wait_for_texts(".digit", "8 1 9 4")


def undo_to_the_limit(browser, address):
    """Undo reaches back through a Clear and 999 more changes, but not to the digits before them."""
    browser.evaluate("localStorage.clear()")
    open_raffle(browser, address)
    browser.type("8192")
    browser.wait_for_texts(".digit", "8 1 9 2")
    for words in ["Clear", "Maybes"]:
        browser.click(words)
    browser.click("1", times=999)
    browser.wait_for_texts(".digit, .maybe", "1")
    browser.click("Undo", times=1000)
    browser.wait_for_texts(".digit, .maybe", "8 1 9 2")
    browser.wait_for("[...document.querySelectorAll('button:disabled')].some(it => it.innerText.trim() == 'Undo')")


def open_side_by_side(first, second, site, other_raffle):
    """With nothing saved, opens Tricky 3 in the first window, and a list that uses maybes in the second."""
    first.evaluate("localStorage.clear()")
    open_raffle(first, site + "?seed=3&grade=tricky")
    open_raffle(second, site + other_raffle)
    second.click("List the numbers that fit")
    second.evaluate("[...document.querySelectorAll('label')].find(it => it.innerText.includes('Use my maybes')).click()")
    second.click("Maybes")


def expect_8192_to_last(first, second):
    time.sleep(1)  # Each window has to hear all that the other saved.
    first.wait_for_texts(".digit", "8 1 9 2")
    first.click("Undo")
    first.wait_for_texts(".digit", "8 1 9")
    first.click("Redo")
    for window in [first, second]:
        open_raffle(window, window.evaluate("location.href"))
    first.wait_for_texts(".digit", "8 1 9 2")


def type_beside_a_slow_list(first, second, site):
    open_side_by_side(first, second, site, "?seed=154&grade=gentle")
    second.choose("Dad")
    second.type("56")
    second.wait_for_texts(".maybe", "5 6")
    second.click("Baby Bo’s")
    second.type("789")
    first.type("8192")
    second.wait_for_texts(".maybe", "5 6 7 8 9")
    expect_8192_to_last(first, second)
    second.wait_for_texts(".maybe", "5 6 7 8 9")


def type_beside_keep_only_these(first, second, site):
    open_side_by_side(first, second, site, "?seed=8&grade=tricky")
    for whose, maybe in [("Ada", "1"), ("Ivy", "2"), ("Aunt Flo", "3")]:
        second.choose(whose)
        second.type(maybe)
        second.wait_for(f"[...document.querySelectorAll('.maybe')].length == {maybe}")
    for words in ["Ada’s", "Ivy’s"]:
        second.click(words)
    second.wait_for("document.querySelector('.tally').innerText.startsWith('12 ways')")
    button = "[...document.querySelectorAll('button')].find(it => it.innerText.trim() == 'Keep only these')"
    second.send("Runtime.evaluate", expression=f"{button}.click()")
    first.type("8192")
    second.wait_for_texts(".ticket .left", "30 left 80 left 80 left")
    expect_8192_to_last(first, second)


def play(browser, site):
    # This is the raffle that's worked by hand in site/src/playing.tests.
    assert solve_by_hints(browser, site + "?seed=1&grade=steady") == "524732892354262547"
    for seed in sys.argv[1:] or [3]:
        solve_by_hints(browser, f"{site}?seed={seed}&grade=fiendish")

    # No group takes longer than one that uses up all its tries. The margin is for a busy machine.
    said, seconds = consider(browser, site + "?seed=39&grade=tricky", ["Pickle", "Baby Bo", "Cousin Sam", "Mum"])
    assert "couldn’t work them out" in said and seconds < 3, (said, seconds)
    for is_inherited in [True, False]:
        strike_on_a_full_shelf(browser, site + "?seed=3&grade=tricky", is_inherited)
    play_in_full_storage(browser, site + "?seed=3&grade=tricky")
    undo_to_the_limit(browser, site + "?seed=3&grade=tricky")

    second = browser.another_window()
    type_beside_a_slow_list(browser, second, site)
    type_beside_keep_only_these(browser, second, site)


def run_in_chromium(steps):
    program = os.environ.get("CHROME_PATH") or shutil.which("chromium")
    if not program:
        with open(os.environ["SKIP_FILE"], "w") as reason:
            reason.write("Chromium wasn't found.")
        return

    handler = functools.partial(QuietHandler, directory=os.environ["SITE"])
    server = http.server.ThreadingHTTPServer(("127.0.0.1", 0), handler)
    threading.Thread(target=server.serve_forever, daemon=True).start()
    site = f"http://127.0.0.1:{server.server_port}/"

    with tempfile.TemporaryDirectory(ignore_cleanup_errors=True) as profile:
        browser = Browser(program, profile)
        try:
            steps(browser, site)
        finally:
            browser.close()


if __name__ == "__main__":
    run_in_chromium(play)
