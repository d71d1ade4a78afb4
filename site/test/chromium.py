"""Just enough of Chromium's DevTools protocol to open a page and count the colors that it draws."""
import fcntl
import json
import os
import shutil
import subprocess
import time

# The browser decodes its own screenshot, since Python has no quick way to.
COUNT_COLORS = """async (png, boxes) => {
  const image = new Image();
  image.src = `data:image/png;base64,${png}`;
  await image.decode();
  const canvas = new OffscreenCanvas(image.width, image.height);
  const context = canvas.getContext("2d", { willReadFrequently: true });
  context.drawImage(image, 0, 0);
  return boxes.map(box => {
    const { data } = context.getImageData(...box), counts = {};
    for (let at = 0; at < data.length; at += 4) {
      const color = data[at] << 16 | data[at + 1] << 8 | data[at + 2];
      counts[color] = (counts[color] ?? 0) + 1;
    }
    return Object.entries(counts);
  });
}"""

# At this scale, some pixels of even the smallest text are wholly covered by its color.
SCALE = 2


class Chromium:
    def __init__(self, profile):
        program = os.environ.get("CHROME_PATH") or os.environ.get("CHROME")
        for name in ["chrome-headless-shell", "chromium", "chromium-browser", "google-chrome"]:
            program = program or shutil.which(name)
        assert program, "Chromium wasn't found on PATH, or by CHROME_PATH"

        # It reads calls from descriptor 3, and answers on 4.
        (its_input, calls), (answers, its_output) = os.pipe(), os.pipe()

        def connect():
            spare = [fcntl.fcntl(end, fcntl.F_DUPFD, 5) for end in (its_input, its_output)]
            os.dup2(spare[0], 3)
            os.dup2(spare[1], 4)

        # It only opens this project's page, and can't have a sandbox when it's run by root.
        flags = ["--headless", "--no-sandbox", "--remote-debugging-pipe", "--disable-lcd-text",
                 "--disable-background-networking", "--force-color-profile=srgb"]
        self.process = subprocess.Popen(
            [program, *flags, f"--user-data-dir={profile}"], preexec_fn=connect, close_fds=False,
            stdout=subprocess.DEVNULL, stderr=subprocess.DEVNULL)
        os.close(its_input)
        os.close(its_output)
        self.calls, self.answers = open(calls, "wb"), answers
        self.unread, self.last_id = b"", 0

    def call(self, method, session=None, **params):
        self.last_id += 1
        message = {"id": self.last_id, "method": method, "params": params}
        if session:
            message["sessionId"] = session
        self.calls.write(json.dumps(message).encode() + b"\0")
        self.calls.flush()
        while True:
            while b"\0" not in self.unread:
                more = os.read(self.answers, 1 << 20)
                assert more, "Chromium has stopped"
                self.unread += more
            text, self.unread = self.unread.split(b"\0", 1)
            answer = json.loads(text)
            if answer.get("id") == self.last_id:
                assert "error" not in answer, (method, answer["error"])
                return answer["result"]

    def close(self):
        self.calls.close()  # It quits when its pipe is closed.
        try:
            self.process.wait(20)
        except subprocess.TimeoutExpired:
            self.process.kill()


class Tab:
    def __init__(self, browser, url, width, height):
        self.browser = browser
        target = browser.call("Target.createTarget", url="about:blank")["targetId"]
        attached = browser.call("Target.attachToTarget", targetId=target, flatten=True)
        self.session = attached["sessionId"]
        self.call("Emulation.setDeviceMetricsOverride", width=width, height=height,
                  deviceScaleFactor=SCALE, mobile=False)
        self.call("Page.navigate", url=url)

    def call(self, method, **params):
        return self.browser.call(method, self.session, **params)

    def run(self, function, *arguments):
        """Calls a JavaScript function in the page."""
        source = f"({function})(...{json.dumps(arguments)})"
        answer = self.call("Runtime.evaluate", expression=source, awaitPromise=True, returnByValue=True)
        assert "exceptionDetails" not in answer, answer["exceptionDetails"]
        return answer["result"].get("value")

    def click(self, selector, text=""):
        wait_for(f"{selector} {text}", lambda: self.run("""(selector, text) => {
          const found = [...document.querySelectorAll(selector)]
            .find(it => it.textContent.includes(text));
          found?.click();
          return !!found;
        }""", selector, text))

    def press(self, key):
        """Presses a key that has no text, such as ArrowDown, as a person would."""
        for type in ["rawKeyDown", "keyUp"]:
            self.call("Input.dispatchKeyEvent", type=type, key=key)

    def count(self, selector):
        return self.run("selector => document.querySelectorAll(selector).length", selector)

    def settle(self):
        """Lets the page draw, and skips to the end of any transition."""
        self.run("""async () => {
          for (const _ of [1, 2]) await new Promise(requestAnimationFrame);
          for (const animation of document.getAnimations()) animation.finish();
        }""")

    def colors_in(self, boxes):
        """For each box, given in CSS pixels, how many pixels on the screen have each color."""
        png = self.call("Page.captureScreenshot", optimizeForSpeed=True)["data"]
        found = self.run(COUNT_COLORS, png, [[round(n * SCALE) for n in box] for box in boxes])
        return [{tuple(int(rgb).to_bytes(3, "big")): n for rgb, n in counts} for counts in found]


def wait_for(what, condition):
    deadline = time.monotonic() + 60
    while not condition():
        assert time.monotonic() < deadline, f"gave up waiting for {what}"
        time.sleep(0.05)
