#!/usr/bin/env node
// A close look that's opened in a hidden frame, or loses its height, comes right once there's room.
import { setTimeout as sleep } from "node:timers/promises"
import { withFrame } from "./lib/framed.mjs"

const address = "#1967/mabel,otto/closer"

await withFrame(async frame => {
  const usual = await frame.usualCloseUp(address, [880, 580])
  await frame.open(address, "hidden")
  await sleep(3000)
  await frame.resize([880, 580])
  await frame.until("it has the usual close-up", shown => shown.framing == usual)

  await frame.resize([880, 0])
  await sleep(1000)
  await frame.resize([880, 580])
  await frame.until("it has that close-up again", shown => shown.framing == usual)

  await frame.click(".years button:nth-of-type(5)")
  await frame.until("it has traveled to 1987", shown => shown.year == "1987")
})
