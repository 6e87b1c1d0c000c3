#!/usr/bin/env node
// Sends the built server the largest requests that it accepts. Each should take under a tenth of a
// second, since other people's requests wait behind it. The limit allows for a slow, busy machine.
import { spawn } from "node:child_process"
import { once } from "node:events"
import { mkdtempSync, rmSync } from "node:fs"
import { tmpdir } from "node:os"
import { setTimeout as sleep } from "node:timers/promises"

const limitMs = 2500
const huge = "É".repeat(950_000) // A body may have two million bytes.
const admin = { email: "admin@example.com", password: "a-long-password" }

// Each has an export, its arguments, and the status of its reply.
const requests = [
  ["hours/find_zones", { search: huge }, 200],
]

const { PROGRAM, URL: origin } = process.env
const folder = mkdtempSync(`${tmpdir()}/big-requests-`)
const server = spawn(PROGRAM, {
  stdio: "ignore",
  timeout: 120_000,
  env: {
    ...process.env,
    DATA: `${folder}/data`,
    ADMIN_EMAIL: admin.email,
    ADMIN_PASSWORD: admin.password,
    SMTP: "log",
  },
})
const stopped = once(server, "exit")

async function call(name, args, cookie = "") {
  const reply = await fetch(new URL(`/_calls/${name}`, origin), {
    method: "POST",
    headers: { "content-type": "application/json", "idempotency-key": crypto.randomUUID(), cookie },
    body: JSON.stringify(args),
  })
  await reply.text()
  return reply
}

try {
  while (!(await fetch(new URL("/healthz", origin)).catch(() => null))?.ok) {
    if (server.exitCode !== null || server.signalCode) throw new Error("The server didn't start.")
    await sleep(100)
  }

  const signedIn = await call("account/sign_in", admin)
  const cookie = signedIn.headers.getSetCookie().map(line => line.split(";")[0]).join("; ")
  for (const [name, args, expected] of requests) {
    const began = Date.now()
    const { status } = await call(name, args, cookie)
    const tookMs = Date.now() - began
    const isRight = status === expected && tookMs <= limitMs
    console.log(`${isRight ? "ok" : "FAILED"}: ${name} gave ${status} in ${tookMs} ms`)
    if (!isRight) process.exitCode = 1
  }
} finally {
  server.kill()
  await stopped
  rmSync(folder, { recursive: true })
}
