// Places and nights in house 12, as the page stores them.

// The first of its sleepers is in 3A.
export const doorOf3A = 15
export const outside3A = { cell: 21, x: 3, y: 5, heading: 3 }
export const inside3A = { cell: 126, x: 3, y: 7, heading: 3 }

// Each of these is a cell in one player's room.
export const roomsOfAllButMina = [279, 168, 213, 259]
export const minasRoom = 92

export const atMinasDoor = {
  house: 12,
  stance: { cell: 2, x: 9, y: 5, heading: 3.14 },
  open_doors: [],
  visited: [0, ...roomsOfAllButMina, 1, 2],
  seconds_searching: 100,
  doors_tried: [],
}

export const allFive = { ...atMinasDoor, visited: [...atMinasDoor.visited, minasRoom] }

// Nobody has been found yet.
export const at3A = { ...atMinasDoor, stance: outside3A, visited: [outside3A.cell], seconds_searching: 0 }
