#!/bin/sh
# A teacher hands in 2,000 wrong answers for one question. The head has to be able to open a screen
# all the same, if only to disable them, and every screen waits for the count of what's to do.
# Then the head fills a quiz of 40 questions with all the answers that the limits allow 5 methods.
# Last, with the crowded question gone, the head approves a queue of several megabytes at once.
DATA=$PWD/data SMTP=log STET_BEHIND_PROXY=none ADMIN_EMAIL=head@example.com \
  ADMIN_PASSWORD=a-password "$PROGRAM" > server.log 2>&1 &
server=$!
trap 'kill $server' EXIT

node --input-type=module <<'END'
import assert from "node:assert"
import { readFileSync } from "node:fs"
import { setTimeout as sleep } from "node:timers/promises"

async function logged(pattern) {
  for (let tries = 0; tries < 600; tries++) {
    const found = readFileSync("server.log", "utf8").match(pattern)
    if (found) return found[1]
    await sleep(100)
  }
  assert.fail(`the server didn't log ${pattern}`)
}

function client() {
  let cookie = ""
  return async (name, args = {}, status = 200) => {
    const headers = { "content-type": "application/json", cookie }
    const body = JSON.stringify(args)
    const reply = await fetch(`${process.env.URL}/_calls/${name}`, { method: "POST", headers, body })
    assert.equal(reply.status, status, `${name} got ${reply.status}`)
    cookie = reply.headers.getSetCookie().map(it => it.split(";")[0]).join("; ") || cookie
    return reply.json()
  }
}

const [head, ann, password, count] = [client(), client(), "a-password", 2000]
await logged(/^ready (\d+)/m)
await head("account/sign_in", { email: "head@example.com", password })
await head("people/invite", { name: "Ann", email: "ann@example.com", role: "teacher" })
await ann("reset/set_password", { code: await logged(/reset#([0-9a-z]+)/), password })
await ann("account/sign_in", { email: "ann@example.com", password })

const wording = { prompt: "1 + 1", right_answer: "2", matching: "by_value" }
const question_id = await ann("questions/add", { details: { topic: "Sums", wording } })
await Promise.all(Array.from({ length: 20 }, async (_, first) => {
  for (let i = first; i < count; i += 20) {
    const typed = { name: `Method ${i}`, topic: "Sums", method: "Guesses.", advice: "" }
    const misunderstanding_id = await ann("misunderstandings/add", { typed })
    const attempt = { answer: `${i}${"+x".repeat(28)}`, working: "" }
    await ann("wrong_answers/record", { question_id, version: 1, misunderstanding_id, attempt })
  }
}))

// These take a few milliseconds, so the limit leaves plenty of room for a busy machine.
const start = performance.now()
assert.equal(await head("approvals/to_do_count"), 1 + 2 * count)
assert.equal((await head("people/list")).length, 2)
assert.deepEqual((await head("approved/whole_guide")).questions, [])
const seconds = (performance.now() - start) / 1000
assert.ok(seconds < 5, `the head waited ${seconds.toFixed(1)} s`)

const long = n => `${n}${"+x".repeat(28)}`
const methods = (await head("misunderstandings/list")).slice(0, 5).map(row => row.id)
const full = await Promise.all(Array.from({ length: 40 }, async () => {
  const question_id = await head("questions/add", { details: { topic: "Full", wording } })
  for (let n = 1; n <= 11; n++) {
    const status = n <= 10 ? 200 : 400
    await head("right_answers/add", { question_id, version: 1, answer: long(-n) }, status)
    for (const misunderstanding_id of methods) {
      const attempt = { answer: long(n), working: "" }
      const recording = { question_id, version: 1, misunderstanding_id, attempt }
      await head("wrong_answers/record", recording, status)
    }
  }
  return question_id
}))

await head("quizzes/add", { details: { title: "Full", question_ids: full } })
const { questions } = await head("approved/whole_guide")
assert.deepEqual(questions.map(it => it.also_right.length), Array(40).fill(10))
const page = await head("questions/page", { id: full[0] })
assert.equal(page.answers.filter(it => it.concern).length, 50)

const details = { topic: "Sums", wording }
const crowded = { id: question_id, version: 1, details, answer_count: count, right_answer_count: 0 }
await head("questions/delete", { seen: crowded })
await Promise.all(Array.from({ length: 40 }, async () => {
  const question_id = await ann("questions/add", { details })
  for (const [i, misunderstanding_id] of methods.entries()) {
    for (let n = 0; n < 10; n++) {
      const attempt = { answer: long(10 * i + n), working: "÷".repeat(600) }
      await ann("wrong_answers/record", { question_id, version: 1, misunderstanding_id, attempt })
    }
  }
}))

const seen = (await head("approvals/queue")).waiting.map(it => it.submission)
assert.equal(seen.length, count + 40 * 51)
assert.ok(Buffer.byteLength(JSON.stringify(seen)) > 3e6)
await ann("bulk_approval/approve", { seen: seen.slice(0, 4) }, 403)
await head("bulk_approval/approve", { seen })
assert.equal(await head("approvals/to_do_count"), 0)
END
