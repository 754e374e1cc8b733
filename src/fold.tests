// Each letter is a frame, and a round that's folded is written as in "(ab)3".
fn folded(frames: Str) -> Text {
  runs(frames.size, (a, b) => frames[a] == frames[b])
    .map(run => {
      round = frames[run.start..run.repeats]
      if run.rounds() == 1 { "{round}" } else { "({round}){run.rounds()}" }
    })
    .join("")
}

test "a round has to come three times, and only whole repeats are replaced" {
  expect folded("") == ""
  expect folded("aa") == "aa"
  expect folded("aaa") == "(a)3"
  expect folded("ababa") == "ababa"
  expect folded("xabababay") == "x(ab)3ay"
}

test "a round has at most eight frames" {
  expect folded("abcdefgh".repeat(3)) == "(abcdefgh)3"
  expect folded("abcdefghi".repeat(3)) == "abcdefghi".repeat(3)
}

test "the length that covers the most frames is taken, and the shortest on a tie" {
  expect folded("aaab".repeat(3)) == "(aaab)3"
  expect folded("a".repeat(24)) == "(a)24"
  expect folded("ab".repeat(12)) == "(ab)12"
}

test "an earlier round is taken, even if a later one would cover more" {
  expect folded("aaababababab") == "(a)3(ba)4b"
}

// Tries every length and every count of rounds, from the most frames down.
fn plainly_folded(frames: Str) -> Text {
  if frames.is_empty() { return "" }

  for covered in reverse 3..frames.size + 1 {
    for size in 1..=8 {
      times = covered / size
      if times >= 3 and frames[..size].repeat(times) == frames[..covered] {
        return "({frames[..size]}){times}" + plainly_folded(frames[covered..])
      }
    }
  }

  frames[..1] + plainly_folded(frames[1..])
}

type Letter = a | b | c
type Round = List<Letter> where it.size <= 9
type Times = Int where 1 <= it <= 5
type Stack = List<(Round, Times)> where it.size <= 4

test "folding matches a plain search" (stack: Stack) {
  var frames = ""
  for (round, times) in stack {
    frames.add(round.map(letter => letter.name).join("").repeat(times))
  }

  expect folded(frames) == plainly_folded(frames)
}
