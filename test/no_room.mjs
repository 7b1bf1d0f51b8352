#!/usr/bin/env node
// Whatever size the window has had, and whatever happened meanwhile, it comes to show just what a
// window that always had room does.
import { setTimeout as sleep } from "node:timers/promises"
import { withFrame } from "./lib/framed.mjs"

const roomy = [480, 320]
const cramped = ["hidden", [0, 0], [480, 0], [0, 320], [480, 0.4], [1, 1], [1, 900], [900, 1]]

// The one is fitted to the room that there is, and the other is just doubled.
const [moon, meadow] = ["#1947/moon/closer", "#1947/meadow/closer"]

await withFrame(async frame => {
  const onMoon = await frame.usualCloseUp(moon, roomy)
  const onMeadow = await frame.usualCloseUp(meadow, roomy)
  const comesTo = async (usual, when) => {
    await sleep(200)
    await frame.resize(roomy)
    await frame.until(`it has the usual close-up, ${when}`, shown => shown.framing == usual)
  }

  for (const size of cramped) {
    await frame.open(meadow, size)
    await comesTo(onMeadow, `after opening at ${size}`)
    await frame.resize(size)
    await frame.visit(moon)
    await comesTo(onMoon, `after its subject changed at ${size}`)
  }
})
