#!/usr/bin/env node
// Taps on tiles, with a phone's gestures.
import { equal } from "node:assert/strict"
import { run } from "./support/phone.mjs"

const goDown = "pillow world wood "

async function expectWord(phone, word) {
  await phone.settle()
  equal(await phone.word(), word)
}

// Finds all the buttons before it taps the first.
async function tap(phone, names, how) {
  await phone.tap(await Promise.all(names.map(name => phone.at(name))), how)
}

await run({
  async "quick taps on neighboring tiles take each one out, as a move of its own"(phone) {
    await phone.type("pillo")
    await tap(phone, ["Take O", "Take L from place 4", "Take L from place 3", "Take I"])
    await expectWord(phone, "P.....")
    await tap(phone, ["Undo", "Undo", "Undo", "Undo"])
    await expectWord(phone, "PILLO.")
  },

  async "a tap carries a letter just after another has finished the word"(phone) {
    await phone.type(goDown + "no")
    await tap(phone, ["Lay D", "Take O"])
    await expectWord(phone, "WOOD")
  },

  async "a double tap lays a tile, and doesn't take it out"(phone) {
    await tap(phone, ["Lay P", "Lay P"])
    await expectWord(phone, "P.....")
  },

  async "a double tap carries one letter"(phone) {
    await phone.type(goDown + "nod")
    await tap(phone, ["Carry O", "Carry O"])
    await expectWord(phone, "WOOD")
  },
})
