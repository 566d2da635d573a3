import xxh
import ./profile { Feature, Readers }

// Lines are separated by commas, and their cells by spaces. A word such as @sum names a reader.
fn profiles(lines: Str) -> List<Profile> {
  lines.split(',').map(line => {
    var features = List<Feature>(), readers = Readers {}
    for word in line.words() {
      hash = xxh.xxh64(word)
      if word.starts_with("@") {
        readers = if word == "@sum" { Readers { ranges: hash } } else { Readers { ends: hash } }
      } else {
        features.push(Feature { kind: if word[0].is_digit() { :number } else { :text }, hash })
      }
    }

    Profile(features, readers)
  })
}

// The new position of each old line, or a dash.
fn matched(before: Str, after: Str) -> Text {
  olds = profiles(before)
  pairs = match_lines(olds, profiles(after))
  List.filled_by(olds.size, index => pairs.new_of(index).map(to => "{to}") else "-").join(" ")
}

test "lines are found after insertions, deletions and moves" {
  expect matched("a 1, b 2, c 3", "c 3, x 9, a 1") == "2 - 0"
}

test "a label finds a line that moved and had its numbers changed" {
  expect matched("a 1 2, b 3 4, c 5 6", "b 3 4, c 5 6, a 7 8") == "2 0 1"
  expect matched("a 1, b 2", "a 2, b 1") == "0 1"
}

test "a line in the same place was edited, unless its label and its numbers both differ" {
  expect matched("a 1, b 2, c 3", each("a 1, x 2, c 3", "a 1, 9, c 3")) == "0 1 2"
  expect matched("a 1, b 2, c 3", "a 1, x 9, c 3") == "0 - 2"
}

test "a line outside a sum isn't taken for one that was inside it" {
  expect matched("a 1 @sum, b 2 @sum, t", "a 1 @sum, x 2, t") == "0 - 2"
}

test "readers tell identical lines apart" {
  expect matched("h, a 1 @sum, t", "h, a 1, a 1 @sum, t") == "0 2 3"
  expect matched("h, a 1 @sum, t", "h, a 1 @sum, a 1, t") == "0 1 3"
}

test "readers find a line that was moved and renamed" {
  expect matched("a 1 @r, b 2, c 3", "b 2, c 3, x 1 @r") == "2 0 1"
}

test "repeated lines go with the block that they moved in" {
  expect matched("a, x 0, x 0, b, x 0, c", "b, x 0, c, a, x 0, x 0") == "3 4 5 0 1 2"
}

test "a stretch longer than the window is paired to its end" {
  before = List.filled_by(300, index => "{index}").join(",")
  after = List.filled_by(300, index => "{1000 + index}").join(",")
  expect matched(before, after) == before.replace(",", " ")
}

test "a number that turns up in another line isn't a move" {
  expect matched("a, r 1, b, c, r 2, d", each("a, r 2, b, c, r 3, d", "a, r 2, b, c, r 1, d"))
    == "0 1 2 3 4 5"
  expect matched("1, 2, 3, 4", each("1, 3, 9, 4", "1, 3, 2, 4", "7, 2, 3, 1")) == "0 1 2 3"
}

test "a move isn't undone at the price of a deleted and an inserted line" {
  expect matched("1 1, 2 2, 3 5, 4 4, 5 5, 3 2, 7 7, 8 8", "1 1, 2 2, 3 2, 4 4, 5 5, 7 7, 8 8, 3 5")
    == "0 1 7 3 4 2 5 6"
}

test "a line has moved if its readers or many of its numbers went along" {
  expect matched("1, 2 @r, 3, 4", "1, 3, 2 @r, 4") == "0 2 1 3"
  expect matched("1 2 3, 4 5 6", "4 5 6, 1 2 3") == "1 0"
}

test "a line that moved isn't taken for the new one that stands in its place" {
  expect matched("a, b, r 2 3, c, d", "r 2 3, a, b, r 8 9, c, d") == "1 2 0 4 5"
}
