#!/usr/bin/env node
// Answers the port Screenshots in site/src/art/marks.tests. A page test can take a screenshot, but
// has no way of its own to read one back.
import assert from "node:assert";
import { readFileSync } from "node:fs";
import { createInterface } from "node:readline";
import { inflateSync } from "node:zlib";

function paeth(left, above, corner) {
  const gap = (value) => Math.abs(left + above - corner - value);
  if (gap(left) <= gap(above) && gap(left) <= gap(corner)) return left;
  return gap(above) <= gap(corner) ? above : corner;
}

const filters = [() => 0, (left) => left, (_, above) => above, (left, above) => (left + above) >> 1, paeth];

// Gives each row of the picture, with three bytes for a pixel.
function decode(png) {
  assert.deepEqual([...png.subarray(24, 29)], [8, 2, 0, 0, 0], "this isn't a plain RGB picture");
  const chunks = [];
  for (let at = 8; at < png.length; at += png.readUInt32BE(at) + 12) {
    if (png.toString("ascii", at + 4, at + 8) !== "IDAT") continue;
    chunks.push(png.subarray(at + 8, at + 8 + png.readUInt32BE(at)));
  }

  const data = inflateSync(Buffer.concat(chunks));
  const length = png.readUInt32BE(16) * 3;
  const rows = [];
  for (let at = 0; at < data.length; at += length + 1) {
    const row = data.subarray(at + 1, at + 1 + length);
    const above = rows.at(-1) ?? Buffer.alloc(length);
    const predict = filters[data[at]];
    for (let i = 0; i < length; i++) {
      row[i] += i < 3 ? predict(0, above[i], 0) : predict(row[i - 3], above[i], above[i - 3]);
    }
    rows.push(row);
  }
  return rows;
}

function crop(name, areas) {
  const rows = decode(readFileSync(`tmp/screenshots/${name}.png`));
  return areas.map(({ x, y, width, height }) => {
    const parts = rows.slice(y, y + height).map((row) => row.subarray(x * 3, (x + width) * 3));
    return Buffer.concat(parts).toString("base64");
  });
}

for await (const line of createInterface({ input: process.stdin })) {
  const { op, args } = JSON.parse(line);
  console.log(JSON.stringify({ ok: op === "Screenshots.crop" ? crop(...args) : null }));
}
