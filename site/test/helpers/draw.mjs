// Draws the same numbers on every run.
let seed = 1;

export const drawBelow = (limit) => (seed = (seed * 48_271) % 2_147_483_647) % limit;
