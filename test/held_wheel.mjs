#!/usr/bin/env node
// A trackpad's pinch arrives as the wheel with Ctrl held, and Shift turns a wheel sideways.
import assert from "node:assert/strict"
import { withFrame } from "./lib/framed.mjs"

await withFrame(async frame => {
  async function open() {
    await frame.open("#1967/doctor-abena", [300, 400])
    return (await frame.read()).marker
  }

  async function pinchedOver(part) {
    const start = await open()
    await frame.turnWheel(part, -20, "ctrl")
    return frame.settled("marker", start)
  }

  // The card is folded so that the middle of the window is the picture.
  const start = await open()
  await frame.click(".fold")
  await frame.turnWheel("canvas", -20, "ctrl")
  const usual = await frame.settled("marker", start)
  for (const part of [".line", ".others", "nav", ".tools"]) {
    assert.deepEqual([part, await pinchedOver(part)], [part, usual])
  }

  await open()
  await frame.turnWheel(".others", 60, "shift")
  await frame.settled("rowScroll", 0)
  assert.equal((await frame.read()).marker, start)

  // "Zoom in" is disabled at the picnic, which is just where the mouse is after pressing it.
  await frame.open("#1947", [760, 300])
  await frame.turnWheel("nav > :disabled", -900)
  await frame.until("it has zoomed out to 1957", shown => shown.year == "1957")
})
