// A comparison can be saved as JSON or as bytes, and those that earlier versions saved still open.

import bytes { Bytes }
import codec
import json { Json }
import ../tracediff { Comparison, Consequence, Divergence, Pair, compare }
import ./samples { Marks, log, spelled_logs }

data Saved is Json, Bytes { comparison: Comparison }

pub type Storage = memory | as_json | as_bytes

pub fn reopened(comparison: Comparison, storage: Storage) -> Comparison {
  saved = Saved { comparison }
  opened = match storage {
    :memory => some(saved)
    :as_json => json.try_decode<Saved>(json.encode(saved))
    :as_bytes => bytes.try_decode<Saved>(bytes.encode(saved))
  }

  opened?.comparison else panic("what was saved opens")
}

// Opens what an earlier version saved. The test that calls this runs once for each form.
fn opened_sample(as_json: Str, as_hex: Str) -> Comparison {
  as_bytes = codec.from_hex(as_hex) else panic("it's hex")
  opened = each(json.try_decode<Saved>(as_json), bytes.try_decode<Saved>(as_bytes))
  opened?.comparison else panic("what an earlier version saved opens")
}

test "a saved comparison keeps how many were left out" {
  comparison = compare(log("a1:A a2:A a3:A b1:B b2:B b3:B"), [], limit: 4)
  expect comparison.left_out == 2
  expect reopened(comparison, each(Storage.all)) == comparison
}

test "a saved comparison shares the same lines" {
  hits = log("hit:+n ".repeat(5))
  opened = reopened(compare(hits, hits[..2], limit: 2), each(Storage.all))
  expect opened.report(hits, hits[..2])
    == `missing: "hit" (first[2]); updates n; and 2 more like it`
}

test "a comparison that was saved before there were limits still opens" {
  old_json = """
    \{"comparison":\{"pairs":[\{"first":0,"second":0}],"earliest":[\{"missing":1}],
    "downstream":[\{"divergence":\{"missing":2},"cause":0}],"reordering":[0]}}
    """

  old_hex = "81b2c2847c26137fe1a1fcbe4100a1028e1a594b00c1f3b40261c1f3b401a102257fc0900000"
  expect opened_sample(old_json, old_hex)
    == Comparison { ..compare(log("a:X b:X c:X"), log("a:X")), fingerprint: none }
}

test "a comparison that was saved over its limit, before lines were shared, has a line for each" {
  old_json = """
    \{"comparison":\{"pairs":[\{"first":0,"second":0},\{"first":1,"second":1}],
    "earliest":[\{"missing":2},\{"missing":3},\{"missing":4}],"downstream":[],"reordering":[0,1],
    "left_out":0}}
    """

  old_hex = "81b2c28555177c26137fe1a1fcbe004200016063c1f3b402c1f3b403c1f3b404a202257fc09000000101"
  hits = log("hit:+n ".repeat(5))
  expect opened_sample(old_json, old_hex).report(hits, hits[..2])
    == compare(hits, hits[..2]).report(hits, hits[..2])
}

test "a comparison that was saved without a fingerprint opens, and reports on any logs" {
  old_json = """
    \{"comparison":\{"pairs":[],"earliest":[\{"extra":0},\{"missing":0}],"downstream":[],
    "reordering":[0],"left_out":0}}
    """

  opened = opened_sample(old_json, "81b2c28555177c26137fe1a1fcbe0041006062c179b500c1f3b40060")
  expect opened.report(log("prints"), log("crashes")) == """
    extra: "crashes" (second[0])
    missing: "prints" (first[0])
    """

  expect opened.report(log("prints"), log("other")) == """
    extra: "other" (second[0])
    missing: "prints" (first[0])
    """
}

// If this fails, comparisons that users have saved will refuse their own logs.
test "a fingerprint is the same in every run and every release" {
  expect compare(log("a:xyZ+n b"), log("c:Y")).fingerprint == "8e23a300cccc532d"
}

// What a comparison held before it knew its logs.
data Bare {
  pairs: List<Pair>,
  earliest: List<Divergence>,
  downstream: List<Consequence>,
  reordering: List<Size>,
  left_out: Size,
}

data SavedBare is Json, Bytes { comparison: Bare }

test "the fingerprint and the flag for the limit add under 100 bytes to a saved comparison" (
  marks: Marks,
  limit: u8?,
) {
  (first, second) = spelled_logs(marks)
  saved = Saved { comparison: compare(first, second, limit.map(most => Int(most))) }
  bare = json.decode<SavedBare>(json.encode(saved))
  expect json.encode(saved).size < json.encode(bare).size + 100
  expect bytes.encode(saved).size < bytes.encode(bare).size + 100
}
