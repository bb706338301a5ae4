#!/bin/sh
# An importer's `stet prove` has to prove each `proved require` of this package again, for its own
# types and with fewer assumptions. So it can fail even though the package's own proofs pass.
set -eu

package=$PWD
scratch=$(mktemp -d)
trap 'rm -rf "$scratch"' EXIT

stet new "$scratch/importer" tool empty
cd "$scratch/importer"
stet add "$package" local/oneline
rm -f src/main.tests
cat > src/main.stet <<'END'
import local/oneline { Form }

data Parcel { weight: F64 = 0.0, word_counts: Map<Text, Int> = Map() }

fn set_weight(edit parcel: Parcel, weight: F64) { parcel.weight = weight }

fn count_words(edit parcel: Parcel, text: Text) {
  for word in text.words() { parcel.word_counts.increment(word) }
}

fn read_float(phrase: Str) -> F64? { phrase.to_float() }

fn main() {
  var form = Form.new(Parcel {}, "words", count_words)
  form.add(oneline.recognizer("weight", read_float).followed_by(["kg"]), set_weight)
  Console.print("{form.read("tea 2.5 kg")[0].record.weight}")
}
END
stet prove
