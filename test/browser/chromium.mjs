// Drives the built site in Chromium, for what a page test can't do, such as killing the browser.
import { spawn } from "node:child_process";
import { once } from "node:events";
import fs from "node:fs";
import http from "node:http";
import os from "node:os";
import path from "node:path";
import { setTimeout as sleep } from "node:timers/promises";

const scratch = fs.mkdtempSync(path.join(os.tmpdir(), "carousel-"));
const running = new Set();

process.on("exit", () => {
  for (const child of running) process.kill(-child.pid, "SIGKILL");
  fs.rmSync(scratch, { recursive: true, force: true, maxRetries: 10 });
});

for (const signal of ["SIGINT", "SIGTERM"]) process.on(signal, () => process.exit(1));

export function newProfile() {
  return fs.mkdtempSync(path.join(scratch, "profile-"));
}

// Gives the site's address. Any path that it doesn't have is a blank page with the same storage.
export async function serve(site) {
  const types = { ".js": "text/javascript", ".css": "text/css" };
  const server = http.createServer((request, response) => {
    const file = path.join(site, request.url === "/" ? "index.html" : request.url);
    response.setHeader("content-type", types[path.extname(file)] ?? "text/html");
    response.end(fs.existsSync(file) ? fs.readFileSync(file) : "<!doctype html>");
  });

  await once(server.listen(0, "127.0.0.1").unref(), "listening");
  return `http://127.0.0.1:${server.address().port}`;
}

export class Browser {
  #child;
  #replies = [];

  constructor(profile) {
    const flags = ["--headless", "--no-sandbox", "--no-first-run", "--remote-debugging-pipe"];
    this.#child = spawn(
      process.env.CHROME ?? process.env.CHROME_PATH ?? "chromium",
      [...flags, `--user-data-dir=${profile}`],
      { detached: true, stdio: ["ignore", "ignore", "ignore", "pipe", "pipe"] },
    );
    running.add(this.#child);

    let unread = "";
    this.#child.stdio[4].setEncoding("utf8").on("data", (text) => {
      const messages = (unread + text).split("\0");
      unread = messages.pop();
      for (const message of messages.map((it) => JSON.parse(it))) this.#replies[message.id]?.(message);
    });
  }

  async send(method, params = {}, sessionId = undefined) {
    const { result, error } = await new Promise((resolve) => {
      const id = this.#replies.push(resolve) - 1;
      this.#child.stdio[3].write(JSON.stringify({ id, method, params, sessionId }) + "\0");
    });

    if (error) throw new Error(`${method}: ${error.message}`);
    return result;
  }

  async newTab() {
    const { targetId } = await this.send("Target.createTarget", { url: "about:blank" });
    const { sessionId } = await this.send("Target.attachToTarget", { targetId, flatten: true });
    const tab = new Tab((method, params) => this.send(method, params, sessionId));
    await tab.send("Page.enable");
    return tab;
  }

  async kill() {
    running.delete(this.#child);
    for (const pipe of this.#child.stdio) pipe?.on("error", () => {});
    process.kill(-this.#child.pid, "SIGKILL");
    await once(this.#child, "close");
  }
}

class Tab {
  constructor(send) {
    this.send = send;
  }

  // The function is sent as text, so it can only use its arguments.
  async run(inPage, ...args) {
    const { result, exceptionDetails } = await this.send("Runtime.evaluate", {
      expression: `(${inPage})(...${JSON.stringify(args)})`,
      awaitPromise: true,
      returnByValue: true,
    });

    if (exceptionDetails) throw new Error(result.description);
    return result.value;
  }

  async until(inPage, ...args) {
    const deadline = Date.now() + 15_000;
    while (Date.now() < deadline) {
      const found = await this.run(inPage, ...args);
      if (found) return found;
      await sleep(5);
    }

    throw new Error(`this never held of ${JSON.stringify(args)}: ${inPage}`);
  }

  async visit(address) {
    await this.send("Page.navigate", { url: address });
    await this.until(() => document.body !== null);
  }

  async click(point, button = "left") {
    for (const type of ["mousePressed", "mouseReleased"]) {
      await this.send("Input.dispatchMouseEvent", { type, ...point, button, clickCount: 1 });
    }
  }

  async becomePhone(width, height) {
    await this.send("Emulation.setDeviceMetricsOverride", {
      width, height, deviceScaleFactor: 1, mobile: true,
    });
    await this.send("Emulation.setTouchEmulationEnabled", { enabled: true });
  }

  #touch(type, ...touchPoints) {
    return this.send("Input.dispatchTouchEvent", { type, touchPoints });
  }

  async tap(point) {
    await this.#touch("touchStart", point);
    await this.#touch("touchEnd");
  }

  // The finger rests before it lifts, so that the page doesn't go on scrolling.
  async swipe(from, to) {
    await this.#touch("touchStart", from);
    for (const part of [0.25, 0.5, 0.75, 1]) {
      const [x, y] = [from.x + (to.x - from.x) * part, from.y + (to.y - from.y) * part];
      await this.#touch("touchMove", { x, y });
    }

    await sleep(100);
    await this.#touch("touchEnd");
    await this.run(() => new Promise(requestAnimationFrame));
  }
}
