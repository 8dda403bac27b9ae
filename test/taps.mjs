#!/usr/bin/env node
// Taps on tiles, with a phone's gestures.
import { equal } from "node:assert/strict"
import { run } from "./support/phone.mjs"

const goDown = "pillow world wood "

async function expectWord(phone, word) {
  await phone.settle()
  equal(await phone.word(), word)
}

// Finds all the buttons before it taps the first.
async function tap(phone, names, how) {
  await phone.tap(await Promise.all(names.map(name => phone.at(name))), how)
}

await run({
  async "quick taps on neighboring tiles take each one out, as a move of its own"(phone) {
    await phone.type("pillo")
    await tap(phone, ["Take O", "Take L from place 4", "Take L from place 3", "Take I"])
    await expectWord(phone, "P.....")
    await tap(phone, ["Undo", "Undo", "Undo", "Undo"])
    await expectWord(phone, "PILLO.")
  },

  async "a tap carries a letter just after another has finished the word"(phone) {
    await phone.type(goDown + "no")
    await tap(phone, ["Lay D", "Take O"])
    await expectWord(phone, "WOOD")
  },

  async "a double tap lays a tile, and doesn't take it out"(phone) {
    await tap(phone, ["Lay P", "Lay P"])
    await expectWord(phone, "P.....")
  },

  async "a double tap carries one letter"(phone) {
    await phone.type(goDown + "nod")
    await tap(phone, ["Carry O", "Carry O"])
    await expectWord(phone, "WOOD")
  },

  async "a press of two seconds lays a tile, and takes it out"(phone) {
    await tap(phone, ["Lay P"], { rest: 2000 })
    await expectWord(phone, "P.....")
    await tap(phone, ["Take P"], { rest: 2000 })
    await expectWord(phone, "......")
  },

  async "a press of a second carries a letter, as one move"(phone) {
    await phone.type(goDown + "nod")
    await tap(phone, ["Carry O"], { rest: 1000 })
    await expectWord(phone, "WOOD")
    await tap(phone, ["Undo"])
    await expectWord(phone, "NOD")
  },

  async "a finger that has rested for a second still drags"(phone) {
    const gap = await phone.at("Gap 3")
    phone.finger("mousePressed", await phone.at("Lay P"))
    await phone.pause(1000)
    await phone.until(() => document.querySelector(".held") !== null)
    for (const type of ["mouseMoved", "mouseReleased"]) phone.finger(type, gap)
    await expectWord(phone, "..P...")
  },
})
