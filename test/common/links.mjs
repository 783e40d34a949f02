// Links that hand the page an atlas, as the page's own Copy link would pack them.
import { readFileSync } from "node:fs";

export const opening = JSON.parse(readFileSync("test/common/opening.json"));

// Her drawings have the ids 0, 1 and so on. Without any there's no folio, as in the first edition.
export function linkTo(record, drawings, tale) {
  const folio = drawings.length > 0 ? { drawings: [...drawings.entries()] } : undefined;
  return "/#" + Buffer.from(JSON.stringify({ record: { ...record, folio }, tale })).toString("base64url");
}
