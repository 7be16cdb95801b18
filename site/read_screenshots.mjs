#!/usr/bin/env node
// Answers the Screenshots port of src/marks.tests, since a Stet test can't read a file.
import { readFileSync } from "node:fs"
import { createInterface } from "node:readline"
import { inflateSync } from "node:zlib"

function paeth(left, up, corner) {
  const distance = (byte) => Math.abs(left + up - corner - byte)
  return [left, up, corner].reduce((best, byte) => (distance(byte) < distance(best) ? byte : best))
}

// Chromium writes 8-bit RGB or RGBA, without interlacing.
function decode(png) {
  const [width, height] = [png.readUInt32BE(16), png.readUInt32BE(20)]
  const channels = { 2: 3, 6: 4 }[png[25]]
  if (png[24] !== 8 || !channels || png[28] !== 0) throw new Error("this PNG has another format")

  const chunks = []
  for (let at = 8; at < png.length; at += 12 + png.readUInt32BE(at)) {
    if (png.toString("ascii", at + 4, at + 8) !== "IDAT") continue
    chunks.push(png.subarray(at + 8, at + 8 + png.readUInt32BE(at)))
  }

  const filtered = inflateSync(Buffer.concat(chunks))
  const stride = 1 + width * channels
  const rows = []
  for (let y = 0; y < height; y++) {
    const filter = filtered[y * stride]
    const row = filtered.subarray(y * stride + 1, (y + 1) * stride)
    const above = rows[y - 1] ?? []
    for (let i = 0; i < row.length; i++) {
      const [left, up, corner] = [row[i - channels] ?? 0, above[i] ?? 0, above[i - channels] ?? 0]
      row[i] += filter === 4 ? paeth(left, up, corner) : [0, left, up, (left + up) >> 1][filter]
    }
    rows.push(row)
  }

  return (x, y) => rows[y].subarray(x * channels, x * channels + 3)
}

const pictures = new Map()

const operations = {
  load(name) {
    pictures.set(name, decode(readFileSync(`tmp/screenshots/${name}.png`)))
    return null
  },

  greys(name, left, top, width, height) {
    return Array.from({ length: width * height }, (_, i) => {
      const [red, green, blue] = pictures.get(name)(left + (i % width), top + Math.floor(i / width))
      return Math.round(0.299 * red + 0.587 * green + 0.114 * blue)
    })
  },
}

for await (const line of createInterface({ input: process.stdin })) {
  const { op, args } = JSON.parse(line)
  console.log(JSON.stringify({ ok: op ? operations[op.split(".").pop()](...args) : null }))
}
