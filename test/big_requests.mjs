#!/usr/bin/env node
// Sends the built server the largest requests that it accepts. Each should take under a tenth of a
// second, since other people's requests wait behind it. The limit allows for a slow, busy machine.
import { spawn } from "node:child_process"
import { once } from "node:events"
import { mkdtempSync, rmSync } from "node:fs"
import { tmpdir } from "node:os"
import { setTimeout as sleep } from "node:timers/promises"

const limitMs = 2500
const huge = "É".repeat(950_000) // A body may have two million bytes.
const admin = { email: "admin@example.com", password: "a-long-password" }

const date = new Date().toISOString().slice(0, 10)
const pattern = { zone_name: "UTC", week: Array(7).fill([]) }
const dayOff = { date, hours: [] }

// No two of these overlap, so checking for that would compare every pair.
const stretches = Array(55_000).fill({ start: "09:00", end: "09:00" })

// Every export that takes a text or a list, with its arguments and a part of its reply.
const requests = [
  ["hours/save", { change: { was: null, now: { ...pattern, zone_name: huge } } }, "Choose a time zone"],
  ["hours/save", { change: { was: null, now: { ...pattern, week: [stretches] } } }, "six stretches"],
  ["hours/save", { change: { was: null, now: pattern } }, "UTC"], // The rest need posted hours.
  ["hours/confirm", { seen: { ...pattern, zone_name: huge } }, "changed_elsewhere"],
  ["hours/find_zones", { search: huge }, "[]"],
  ["exceptions/add", { exception: { date, hours: stretches } }, "six stretches"],
  ["exceptions/change", { date, edited: { was: dayOff, now: { ...dayOff, reason: huge } } }, "Keep the"],
  ["exceptions/remove", { seen: { date, hours: stretches } }, "six stretches"],
  ["exceptions/leave_early", { today: date, leaving: "12:00", reason: huge }, "Keep the reason"],
  ["exceptions/leave_early", { today: date, leaving: "12:00", reason: "", kept: stretches }, "six stretches"],
  ["plans/with_colleague", { id: huge, date: null, clock: null }, "isn't on the board"],
  ["watches/add", { colleague_id: huge, due: 0, title: "Report", answers: 1 }, "isn't on the board"],
  ["watches/remove", { id: huge }, "null"],
  ["watch_plan/by_id", { id: huge }, "aren't watching"],
  ["steps/record", { seen: { id: huge, steps: [] }, at: null }, "aren't watching"],
  ["steps/undo", { seen: { id: "1", steps: Array(950_000).fill(0) } }, "aren't watching"],
  ["steps/set_answers", { id: huge, change: { was: 1, now: 2 } }, "aren't watching"],
  ["people/invite", { name: "Ann", email: huge, role: "member" }, "bad_name"],
  ["people/withdraw", { id: huge }, "not_found"],
  ["people/set_role", { id: huge, role: "lead" }, "not_found"],
  ["people/set_disabled", { id: huge, is_disabled: true }, "not_found"],
  ["account/rename", { name: { was: "Admin", now: huge } }, "Enter a name"],
  ["account/change_password", { old_password: huge, new_password: admin.password }, "isn't your"],
  ["account/join", { ...admin, name: "Ann", code: huge }, "You need an invitation"],
  ["account/sign_in", { ...admin, email: huge }, "don't match an account"],
  ["reset/send_link", { email: huge }, "null"],
  ["reset/set_password", { code: huge, password: admin.password }, "bad-link"],
]

const { PROGRAM, URL: origin } = process.env
const folder = mkdtempSync(`${tmpdir()}/big-requests-`)
const server = spawn(PROGRAM, {
  stdio: "ignore",
  timeout: 120_000,
  env: {
    ...process.env,
    DATA: `${folder}/data`,
    ADMIN_EMAIL: admin.email,
    ADMIN_PASSWORD: admin.password,
    SMTP: "log",
  },
})
const stopped = once(server, "exit")

async function call(name, args, cookie = "") {
  const reply = await fetch(new URL(`/_calls/${name}`, origin), {
    method: "POST",
    headers: { "content-type": "application/json", "idempotency-key": crypto.randomUUID(), cookie },
    body: JSON.stringify(args),
  })
  return { headers: reply.headers, text: await reply.text() }
}

try {
  while (!(await fetch(new URL("/healthz", origin)).catch(() => null))?.ok) {
    if (server.exitCode !== null || server.signalCode) throw new Error("The server didn't start.")
    await sleep(100)
  }

  const signedIn = await call("account/sign_in", admin)
  const cookie = signedIn.headers.getSetCookie().map(line => line.split(";")[0]).join("; ")
  for (const [name, args, expected] of requests) {
    const began = Date.now()
    const { text } = await call(name, args, cookie)
    const tookMs = Date.now() - began
    const isRight = text.includes(expected) && tookMs <= limitMs
    console.log(`${isRight ? "ok" : "FAILED"}: ${name} took ${tookMs} ms: ${text.slice(0, 200)}`)
    if (!isRight) process.exitCode = 1
  }
} finally {
  server.kill()
  await stopped
  rmSync(folder, { recursive: true })
}
