// What the scripts here share. This isn't one itself, so it doesn't begin with #!.
import { spawn } from "node:child_process";
import { once } from "node:events";
import { mkdtempSync, readFileSync, rmSync } from "node:fs";
import { createServer } from "node:http";
import { tmpdir } from "node:os";
import { extname, join } from "node:path";

const types = { ".html": "text/html", ".js": "text/javascript", ".css": "text/css" };

// Serves the built site, and calls `run` in Chromium, on an empty page beside it. Gives what that
// returns, and throws if it hasn't within 50 seconds.
export async function inChromium(run, ...args) {
  const { promise: reported, resolve, reject } = Promise.withResolvers();
  const runner = `<meta charset="utf-8"><body><script>
    (${run})(...${JSON.stringify(args)})
      .then((result) => fetch("/report?" + encodeURIComponent(JSON.stringify(result))));
  </script>`;

  const server = createServer((request, response) => {
    const [path, query] = request.url.split("?");
    if (path === "/report") return resolve(JSON.parse(decodeURIComponent(query)));
    const name = path === "/" ? "/index.html" : path;
    try {
      const body = name === "/runner.html" ? runner : readFileSync(join(process.env.SITE, name));
      response.writeHead(200, { "content-type": types[extname(name)] ?? "text/plain" }).end(body);
    } catch {
      response.writeHead(404).end();
    }
  }).listen(0, "127.0.0.1");
  await once(server, "listening");

  const profile = mkdtempSync(join(tmpdir(), "braid-"));
  const browser = spawn(process.env.CHROME_PATH || "chromium", [
    "--headless",
    "--disable-background-networking",
    `--user-data-dir=${profile}`,
    // Chromium's sandbox doesn't start for root.
    ...(process.getuid() === 0 ? ["--no-sandbox"] : []),
    `http://127.0.0.1:${server.address().port}/runner.html`,
  ], { stdio: ["ignore", "ignore", "pipe"] });
  browser.stderr.resume();
  const closed = once(browser, "close");
  const timer = setTimeout(() => reject(new Error("The page never got to the end.")), 50_000);

  try {
    return await reported;
  } finally {
    clearTimeout(timer);
    server.close();
    browser.kill();

    // Chromium's helpers write to the profile after it has exited. The pipe closes once they've gone.
    await closed;
    rmSync(profile, { recursive: true, force: true, maxRetries: 5 });
  }
}
