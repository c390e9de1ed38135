// For each stretch, the ticks at which the mother's button goes down and up in turn. They're read
// from the source of `beats`, where each list comes just after an arrow.
import { readFileSync } from "node:fs";

export const mothersBeats = readFileSync("site/src/rules/mother.stet", "utf8")
  .match(/(?<==> \[)[^\]]+/g)
  .map((list) => list.match(/\d+/g).map(Number));
