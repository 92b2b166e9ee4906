#!/usr/bin/env node
// What only a real browser shows: what the built page asks other sites for, and how an export's
// pictures are read and laid out.
import assert from "node:assert/strict";
import { built, page, withTab } from "./chromium.mjs";

const inbox = "https://inbox.example/";
const svg = (width) =>
  `<svg xmlns="http://www.w3.org/2000/svg" width="${width}" height="${width / 2}"/>`;
let exported = "";

function answer(url) {
  if (url === inbox) return ["text/html", exported];
  if (url.includes("missing")) return;
  if (!url.startsWith(page)) return ["image/svg+xml", svg(url.includes("icon") ? 20 : 2000)];
  return built(url);
}

const described = { description: "Seed packets on a table", link: "a.example/swap" };
const picture = (address, more) => ({ picture: { address, ...described, ...more } });
const single = (block, more) => ({ body: { single: block }, ...more });
const columns = (split, ...blocks) =>
  ({ body: { columns: { split, stacks: blocks.map((block, id) => [{ id, block }]) } } });

function draft(rows, more) {
  const all = [...rows, { body: { unsubscribe: { address: "*|UNSUB|*" } } }];
  return { rows: { all: all.map((row, id) => ({ ...row, id })), next_id: all.length }, ...more };
}

await withTab(answer, async ({ requests, run, until, click, visit }) => {
  async function open(issue) {
    await click("File");
    await click("Open a draft…");
    await until(() => !!document.querySelector("input[type=file]"));
    await run((text) => {
      const field = document.querySelector("input[type=file]"), transfer = new DataTransfer();
      transfer.items.add(new File([text], "draft.json"));
      field.files = transfer.files;
      field.dispatchEvent(new Event("change", { bubbles: true }));
    }, JSON.stringify(issue));
    await until(() => !document.querySelector("input[type=file]"));
  }

  async function copyHtml() {
    await run(() => {
      window.copied = "";
      navigator.clipboard.writeText = async (text) => { window.copied = text; };
    });
    await click("Copy HTML");
    return until(() => window.copied);
  }

  // What other sites have been asked for since the last call.
  async function asked() {
    await run(() => new Promise((resolve) => setTimeout(resolve, 300)));
    return requests.splice(0).filter(({ url }) => !url.startsWith(page) && !url.startsWith(inbox));
  }

  const addresses = (all) => [...new Set(all.map((it) => it.url))].sort();
  const boxes = () => run(() => [...document.querySelectorAll(".box")].map((it) => it.textContent));
  const frames = () =>
    run(() => [...document.images].map((it) => it.getBoundingClientRect().toJSON()));

  console.log("Nothing is asked for until the switch is on, and then just the picture.");
  await visit(page, 1280);
  await open(draft([single(picture("a.example/swap.jpg"))]));
  await visit(page, 1280);
  const html = await copyHtml();
  assert.deepEqual(await boxes(), ["Seed packets on a table"]);
  assert.deepEqual(await asked(), []);

  await click("Show pictures");
  await until(() => !document.querySelector(".box"));
  const sent = await asked();
  assert.deepEqual(addresses(sent), ["https://a.example/swap.jpg"]);
  assert.deepEqual(sent.filter((it) => it.headers.Referer), []);
  assert.deepEqual((await frames()).map((it) => [it.width, it.height]), [[536, 268]]);
  assert.equal(await copyHtml(), html);

  console.log("The page's policy lets nothing but a picture reach another site.");
  await run(() => fetch("https://a.example/data").catch(() => {}));
  assert.deepEqual(await asked(), []);

  console.log("Opening a draft turns the switch off first. A picture that fails keeps its box.");
  const typed = ["b.example/missing.jpg", "jardín.example/é.jpg", 'a.example:8443/a\\"b"?c=%d'];
  await open(draft(typed.map((it) => single(picture(it)))));
  assert.deepEqual(await asked(), []);
  await click("Show pictures");
  await until(() => document.querySelectorAll(".box").length === 1);
  await until(() => !!document.querySelector(".box small"));
  assert.deepEqual(await boxes(), ["Seed packets on a tableThe picture couldn’t be loaded."]);
  assert.deepEqual(addresses(await asked()), typed.map((it) => new URL(`https://${it}`).href).sort());

  console.log("A draft that another tab saves turns it off first too.");
  await run(() => {
    const other = document.body.appendChild(document.createElement("iframe")).contentWindow;
    const key = Object.keys(localStorage).find((it) => it.endsWith("newsletter"));
    other.localStorage[key] = localStorage[key].replace("b.example/missing", "c.example/spy");
  });
  await until(() => document.querySelectorAll(".box").length === 3);
  assert.deepEqual(await asked(), []);

  console.log("A browser reads markup in a picture's fields as text.");
  const description = '"><script>x</script> & co';
  const address = 'https://a.example/x"onerror="alert(1)';
  await open(draft([single(picture(address, { description }))]));
  exported = await copyHtml();
  await visit(inbox, 800);
  assert.deepEqual(
    await run(() => [...document.querySelectorAll("img, script, [onerror]")]
      .map((it) => [it.getAttribute("alt"), it.getAttribute("src"), it.getAttributeNames()])),
    [[description, address, ["src", "alt", "width", "style"]]],
  );
  assert.deepEqual(addresses(await asked()), [new URL(address).href]);

  for (const file of ["photo.jpg", "icon.png", "missing.jpg"]) {
    console.log(`${file} has its share of its column on any screen, and merging moves nothing.`);
    const [full, half, quarter] = ["full", "half", "quarter"]
      .map((width) => picture(`a.example/${file}`, { width, description: "Seeds".repeat(20) }));
    const rows = [
      single(full), single(half), single(quarter, { is_centered: true, tone: "solid" }),
      columns("halves", half, quarter), columns("wide_left", full, full),
      columns("thirds", full, full, full),
    ];
    const screens = {
      800: [536, 268, 134, 127, 63, 332, 175, 158, 163, 158],
      320: [256, 128, 64, 128, 64, 256, 256, 256, 256, 256],
    };

    const places = {};
    for (const merges_wrappers of [true, false]) {
      await visit(page, 1280);
      await open(draft(rows, { merges_wrappers }));
      exported = await copyHtml();
      for (const [screen, widths] of Object.entries(screens)) {
        await visit(inbox, Number(screen));
        const found = await frames();
        assert.deepEqual(found.map((it) => Math.floor(it.width)), widths);
        assert.equal(found[2].x + found[2].width / 2, screen / 2);
        assert.equal(await run(() => document.documentElement.scrollWidth), Number(screen));
        assert.deepEqual(found, places[screen] ??= found);
        if (file === "missing.jpg") continue;
        assert(found.every((it) => Math.abs(it.height * 2 - it.width) < 0.1));
      }
    }
  }
});
