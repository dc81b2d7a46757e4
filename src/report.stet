// Puts a comparison into words.

import printf
import ../tracediff { Comparison }
import ./alike { gather_alike }
import ./contests { list_contested }
import ./divergences { Divergence }
import ./events { Event }
import ./pairing { Pair }

pub fn write_report(comparison: Comparison, first: [Event], second: [Event]) -> Text {
  if comparison.is_equivalent() { return "the logs are equivalent" }

  // A paragraph is an earliest divergence's line, and those of its consequences. Nothing is listed
  // as downstream when lines are shared.
  var paragraphs = if comparison.is_over_limit {
    lines_shared_by_alike(comparison.earliest, first, second)
  } else {
    line_for_each(comparison.earliest, first, second)
  }

  later = comparison.downstream
  for nth, line in line_for_each(later.map(each => each.divergence), first, second) {
    paragraphs[later[nth].cause].add("\n  then {line}")
  }

  if comparison.left_out > 0 { paragraphs.push("and {comparison.left_out} more") }
  paragraphs.join("\n")
}

pub fn line_for_one(divergence: Divergence, first: [Event], second: [Event]) -> Text {
  contested = match divergence {
    :missing(_) | :extra(_) => List<Text>()
    :reversed(before, after) => first[before.first].contested_resources(first[after.first])
  }

  format_line(divergence, contested.join(", "), first, second)
}

// Gives the same lines as `line_for_one`, but faster if events are in many reversals.
fn line_for_each(divergences: [Divergence], first: [Event], second: [Event]) -> List<Text> {
  // Each list gives way to its line, since the lists can be most of a long report.
  var texts = list_contested(divergences, first)
  for nth, edit text in texts { text = format_line(divergences[nth], text, first, second) }
  texts
}

fn lines_shared_by_alike(divergences: [Divergence], first: [Event], second: [Event]) -> List<Text> {
  gathered = gather_alike(divergences, first, second)
  var lines = line_for_each(gathered.map(alike => alike.first), first, second)
  for nth, alike in gathered {
    if alike.others > 0 { lines[nth].add("; and {alike.others} more like it") }
  }

  lines
}

// `contested` lists the resources that a reversal is on.
fn format_line(divergence: Divergence, contested: Str, first: [Event], second: [Event]) -> Text {
  printf.replace_control_chars(match divergence {
    :missing(at) => "missing: \"{first[at].label}\" (first[{at}]){list_resources(first[at])}"
    :extra(at) => "extra: \"{second[at].label}\" (second[{at}]){list_resources(second[at])}"
    :reversed(before, after) => {
      "reversed on {contested}: {mention(before, first)} and {mention(after, first)}"
    }
  })
}

fn list_resources(event: Event) -> Text {
  var text = ""
  if not event.reads.is_empty() { text.add("; reads {event.reads.join(", ")}") }
  if not event.writes.is_empty() { text.add("; writes {event.writes.join(", ")}") }
  if not event.updates.is_empty() { text.add("; updates {event.updates.join(", ")}") }
  text
}

fn mention(pair: Pair, first: [Event]) -> Text {
  "\"{first[pair.first].label}\" (first[{pair.first}], second[{pair.second}])"
}
