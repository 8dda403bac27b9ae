#!/usr/bin/env node
// Taps on tiles, with a phone's gestures and a mouse's buttons.
import { deepEqual, equal } from "node:assert/strict"
import { run } from "./support/phone.mjs"

const goDown = "pillow world wood "

async function expectWord(phone, word) {
  await phone.settle()
  equal(await phone.word(), word)
}

// Finds all the buttons before it taps the first.
async function tap(phone, names, how) {
  await phone.tap(await Promise.all(names.map(name => phone.at(name))), how)
}

// The same numbers on every run.
let seed = 1
function draw(choices) {
  seed = seed * 48271 % 2147483647
  return choices[seed % choices.length]
}

// Each tile's middle, in the order of their ids, and whether it's laid.
const tiles = phone => phone.read(() => [...document.querySelectorAll(".tile")].map(tile => {
  const { x, y, width, height } = tile.getBoundingClientRect()
  return { x: x + width / 2, y: y + height / 2, isLaid: tile.matches(".laid") }
}))

const savedMoves = phone =>
  phone.read(() => JSON.parse(localStorage.diary ?? "{}").entries?.[0][1].moves.length ?? 0)

await run({
  async "quick taps on neighboring tiles take each one out, as a move of its own"(phone) {
    await phone.type("pillo")
    await tap(phone, ["Take O", "Take L from place 4", "Take L from place 3", "Take I"])
    await expectWord(phone, "P.....")
    await tap(phone, ["Undo", "Undo", "Undo", "Undo"])
    await expectWord(phone, "PILLO.")
  },

  async "a tap carries a letter just after another has finished the word"(phone) {
    await phone.type(goDown + "no")
    await tap(phone, ["Lay D", "Take O"])
    await expectWord(phone, "WOOD")
  },

  async "a double tap lays a tile, and doesn't take it out"(phone) {
    await tap(phone, ["Lay P", "Lay P"])
    await expectWord(phone, "P.....")
  },

  async "a double tap carries one letter"(phone) {
    await phone.type(goDown + "nod")
    await tap(phone, ["Carry O", "Carry O"])
    await expectWord(phone, "WOOD")
  },

  async "three quick taps carry three letters, and leave the focus on the morning's button"(phone) {
    await phone.type(goDown + "nod")
    const [n, o] = [await phone.at("Carry N"), await phone.at("Carry O")]
    const slots = count => ({ x: o.x + count * (o.x - n.x), y: o.y })
    await phone.tap([o, slots(1.5), slots(-2)])
    await phone.settle()
    equal(await phone.read(() => document.activeElement.innerText), "Next night")
  },

  async "a quick tap that slips nine pixels isn't taken for a scroll"(phone) {
    await tap(phone, ["Lay P"], { rest: 160, slip: 9 })
    await expectWord(phone, "P.....")
  },

  async "a swipe that starts on a tile scrolls a small screen, and makes no move"(phone) {
    await phone.resize(360, 480)
    await phone.settle()
    const { x, y } = await phone.at("Lay P")
    phone.finger("mousePressed", { x, y })
    phone.finger("mouseMoved", { x, y: y - 9 })
    for (let up = 20; up <= 80; up += 10) {
      phone.finger("mouseMoved", { x, y: y - up })
      await phone.pause(30)
    }

    phone.finger("mouseReleased", { x, y: y - 80 })
    await phone.until(() => scrollY > 0)
    await expectWord(phone, "......")
  },

  async "a press of two seconds lays a tile, and takes it out"(phone) {
    await tap(phone, ["Lay P"], { rest: 2000 })
    await expectWord(phone, "P.....")
    await tap(phone, ["Take P"], { rest: 2000 })
    await expectWord(phone, "......")
  },

  async "a press of a second carries a letter, as one move"(phone) {
    await phone.type(goDown + "nod")
    await tap(phone, ["Carry O"], { rest: 1000 })
    await expectWord(phone, "WOOD")
    await tap(phone, ["Undo"])
    await expectWord(phone, "NOD")
  },

  async "a finger that has rested for a second still drags"(phone) {
    const gap = await phone.at("Gap 3")
    phone.finger("mousePressed", await phone.at("Lay P"))
    await phone.pause(1000)
    await phone.until(() => document.querySelector(".held") !== null)
    for (const type of ["mouseMoved", "mouseReleased"]) phone.finger(type, gap)
    await expectWord(phone, "..P...")
  },

  async "only a mouse's left button lays a tile"(phone) {
    const tile = await phone.at("Lay P")
    for (const [button, word] of [["right", "......"], ["middle", "......"], ["left", "P....."]]) {
      await phone.click(tile, button)
      await expectWord(phone, word)
    }
  },

  async "tiles that are tapped in any order and at any pace each make one move"(phone) {
    for (let round = 1; round <= 10; round++) {
      const [before, moves] = [await tiles(phone), await savedMoves(phone)]
      const taps = []
      for (let left = before.map((_, id) => id); left.length > 0;) {
        const id = draw(left)
        if (taps.length > 0 && draw([false, false, false, false, true])) break
        left = left.filter(other => other !== id)
        const [rest, apart] = [draw([10, 10, 40, 40, 300, 900]), draw([0, 20, 40, 80, 150, 300])]
        taps.push({ id, rest, apart, slip: draw([0, 0, -9, 9]), times: draw([1, 1, 1, 2]) })
      }

      for (const how of taps) await phone.tap(Array(how.times).fill(before[how.id]), how)
      await phone.pause(500)
      await phone.settle()
      const expected = before.map((tile, id) => tile.isLaid !== taps.some(how => how.id === id))
      const story = `round ${round}: ${JSON.stringify(taps)}`
      deepEqual((await tiles(phone)).map(tile => tile.isLaid), expected, story)
      equal(await savedMoves(phone), moves + taps.length, story)
    }
  },
})
