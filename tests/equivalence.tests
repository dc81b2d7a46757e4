import ../tracediff { compare }
import ./model { reachable_by_swaps, shuffled }
import ./samples { Edit, Sample, all_logs, edited, log, sample_log }

fn is_equivalent(first: Str, second: Str) -> Bool {
  compare(log(first), log(second)).is_equivalent()
}

test "independent events may come in any order" {
  expect is_equivalent("", "")
  expect is_equivalent("a:X b:Y c", "c b:Y a:X")
}

test "reads may pass each other, but not a write" {
  expect is_equivalent("w:X a:x b:x v:X", "w:X b:x a:x v:X")
  expect not is_equivalent("w:X a:x b:x v:X", each("a:x w:X b:x v:X", "w:X a:x v:X b:x"))
}

test "logs are only equivalent if they have each event equally often" {
  expect not is_equivalent("a a", each("", "a", "a a a", "a b"))
}

test "every two short logs are equivalent exactly when swaps turn one into the other" {
  logs = all_logs(log(each("a:X b:x c:xY d:y", "a:+x b:x c:x+xy d:Y+x")), 4)
  for first in logs {
    reachable = reachable_by_swaps(first)
    for second in logs {
      expect compare(first, second).is_equivalent() == reachable.has(second)
    }
  }
}

test "an edited log is equivalent exactly when swaps can undo the edits" (
  samples: [Sample; 6],
  edits: List<Edit>,
) {
  first = sample_log(samples)
  second = edited(first, edits)
  expect compare(first, second).is_equivalent() == reachable_by_swaps(first).has(second)
}

test "a log of any length is equivalent to its shuffles" (samples: List<Sample>, swaps: List<u8>) {
  first = sample_log(samples)
  expect compare(first, shuffled(first, swaps)).is_equivalent()
}
