// Which punctuation an unquoted name may have at its ends.

import random { Rng }
import ./forms { orders }
import ./helpers { pick, read, read_pinned }

test "a name doesn't end in the bracket that opens a quotation" {
  expect read(orders(), `3 mugs for Ann ("urgent") by Friday`)[0]
    == "53 quantity=3|customer=Ann|due=Friday|text=mugs (urgent)"
  expect read(orders(), `mugs for ("Ann")`)
    == ["16 customer=Ann|text=mugs", "0 text=mugs for (Ann)"]
  expect orders(needs_customer: true).read(`mugs for ("")`) fails :missing("customer")
}

test "a name doesn't begin with the punctuation that closes a quotation" {
  expect read(orders(), `mugs marked "fragile". Ann said`)[0]
    == "16 source=Ann|text=mugs marked fragile."
  expect read(orders(), `mugs ("urgent") Ann said`)[0] == "16 source=Ann|text=mugs (urgent)"
}

test "a name loses a quotation's punctuation even if it's in the name's own word" {
  expect read(orders(), `mugs for Ann("urgent")`)
    == ["16 customer=Ann|text=mugs urgent)", "0 text=mugs for Ann(urgent)"]
  expect read(orders(), `for Co(UK):["urgent"]`)[0] == "16 customer=Co(UK)|text=urgent]"
  expect read(orders(), `mugs "fragile".Ann said`)[0] == "16 source=Ann|text=mugs fragile"
}

test "a negation covers a bracketed quotation after a cue" {
  expect read(orders(), `mugs not for ("Ann" said)`) == ["0 text=mugs not for (Ann said)"]
}

test "pinned words keep a quotation's punctuation" {
  expect read_pinned(orders(), `for Ann ("x")`, "Ann (", "customer")
    == ["17 customer=Ann (|text=x)", "2 customer=Ann (|text=for x)"]
  expect read_pinned(orders(), `for Ann("x")`, "Ann(", "customer")
    == ["16 customer=Ann(|text=x)", "1 customer=Ann(|text=for x)"]
}

test "pinning a part that lost a quotation's punctuation doesn't take its reading away" {
  expect read_pinned(orders(), `for Ann("x")`, "for Ann(", "customer")
    == ["16 customer=Ann(|text=x)", "16 customer=Ann|text=x)", "2 customer=for Ann(|text=x)"]
}

test "a name doesn't begin or end with a word that's only punctuation" {
  expect read(orders(), "mugs for Ann - 3 blue")[0]
    == "36 customer=Ann|quantity=3|color=blue|text=mugs -"
  stray = each("-", "–", "—", "(", "]", "...", "(?)", "--!", "()")
  expect read(orders(), "for Ann {stray}")
    == ["16 customer=Ann|text={stray}", "0 text=for Ann {stray}"]
  expect read(orders(), "{stray} Ann said")
    == ["16 source=Ann|text={stray}", "0 text={stray} Ann said"]
}

test "stray punctuation after a cue leaves no name" {
  line = each("mugs for - Ann", "mugs for:- Ann", "mugs for ( Ann", "mugs for ?", "mugs for ( )")
  expect read(orders(), line) == ["0 text={line}"]
}

test "a word that's only punctuation stays inside a name, and scores" {
  expect read(orders(), "mugs for Ann - Sales") == [
    "18 customer=Ann - Sales|text=mugs",
    "16 customer=Ann|text=mugs - Sales",
    "0 text=mugs for Ann - Sales",
  ]
}

test "a lone bracket stays if its partner is in the name" {
  expect read(orders(), "mugs for Ann ( Sales )")[0] == "19 customer=Ann ( Sales )|text=mugs"
  expect read(orders(), "for [ Sales ] Ann")[0] == "19 customer=[ Sales ] Ann"
  expect read(orders(), "for ( Ann )")[0] == "18 customer=( Ann )"
  expect read(orders(), each("for Ann ( Sales ).", "(for Ann ( Sales ))"))[0]
    == "19 customer=Ann ( Sales )"
  expect read(orders(), "for Ann ( Sales ]")[0] == "18 customer=Ann ( Sales|text=]"
}

test "a quoted or pinned name keeps a word that's only punctuation" {
  expect read(orders(), `mugs for "-"`)[0] == "16 customer=-|text=mugs"
  expect read_pinned(orders(), "mugs for Ann - 3 blue", "Ann -", "customer")[0]
    == "37 customer=Ann -|quantity=3|color=blue|text=mugs"
}

fn draw(edit rng: Rng, most: Size, pieces: [Text], between: Str = "") -> Text {
  List.filled_by(1 + rng.below(most), _ => pick(edit rng, pieces)).join(between)
}

// Returns each unquoted name that's in any reading.
fn names(line: Str) -> Set<Text> {
  parts = orders().read(line, max_readings: 999).flat_map(reading => reading.parts)
  Set.of(
    parts
      .filter(part => part.field is "customer" | "source" and not part.span.of(line).contains("«"))
      .map(part => "{part.value.of(line)}")
  )
}

test "a quotation's punctuation makes no difference to the names beside it" (seed: u64) {
  var rng = random.new(seed)
  name = draw(edit rng, 3, ["Ann", "Lee.", "(UK)", "f(x)", "[é", "a)", "Co,", "b-"], " ")
  opening = draw(edit rng, 3, ["(", "[", "¿", "¡"])
  closing = draw(edit rng, 3, [")", "]", ".", ",", ";", ":", "!", "?", "…"])
  gap = each("", " ")
  expect names("for {name}{gap}{opening}«x»") == names("for {name} «x»")
  expect names("«x»{closing}{gap}{name} Jr said") == names("«x» {name} Jr said")
}
