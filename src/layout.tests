import ./grids { copies_of }

fn layout_of(before: Str, after: Str) -> List<Text> {
  copies = copies_of(before, after)
  describe(copies, Names(copies.before), Names(copies.after))
}

test "lines that only shifted aren't listed" {
  expect layout_of("a|1; b|2", "; |a|1; ; |b|2") == []
}

test "neighboring lines are listed together" {
  expect layout_of("a|1; b|2; c|3; d|4; e|5; f|6", "c|3; d|4; x|7; y|8; e|5; a|1; b|2") == [
    "old row 6 (f) deleted",
    "old rows 1 to 2 (a to b) moved to rows 6 to 7",
    "rows 3 to 4 (x to y) inserted",
  ]
}

test "sheets and columns are listed" {
  expect layout_of("[Gone]; 9; [Costs]; a|b|c; 1|2|3", "[Ann's]; c|a|b; 3|1|2; [New]; x") == [
    "sheet Gone deleted",
    "sheet Costs renamed to 'Ann''s'",
    "'Ann''s': old column C (c) moved to column A",
    "sheet New inserted",
  ]
}

// Each letter is the label of a line.
fn lettered(axis: Axis, letters: Str) -> Text {
  labels = letters.char_list().map(letter => "{letter}")
  labels.join(if axis is :rows { ";" } else { "|" })
}

test "however lines are reordered, each block is said to be where it is" {
  var after = ""
  for letter in "abcdef".chars { after.insert(each(0..=after.size), "{letter}") }
  axis = each(Axis.all)
  var truths = Set<Text>()
  for first in 1..=6 {
    for last in first..=6 {
      block = "abcdef"[first - 1..last]
      start = 1 + (after.find_bytes(block) else continue)
      (from, to) = (Span.between(first, last), Span.between(start, start + last - first))
      labels = if first == last { block } else { "{block[..1]} to {block[block.size - 1..]}" }
      lines = "{names.bare_lines(axis, from)} ({labels})"
      _ = truths.add(match (from == to, first == last) {
        (false, _) => "old {lines} moved to {names.bare_lines(axis, to)}"
        (true, true) => "{lines} kept its place while others moved past it"
        (true, false) => "{lines} kept their places while others moved past them"
      })
    }
  }

  layout = layout_of(lettered(axis, "abcdef"), lettered(axis, after))
  expect layout.filter(line => not truths.has(line)) == []
  expect layout.is_empty() == (after == "abcdef")
}
