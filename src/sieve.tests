import random

fn errors(messages: [Text], line: Size = 1) -> List<Diagnostic> {
  messages.map(message => Diagnostic { severity: :error, line, message })
}

test "a fragment leaves the diagnostics that have all of its pieces, by their own indexes" {
  diagnostics = errors(["unused a", "unknown a", "x", "unused b", "is unused a", "unknown b"])
  sieve = Sieve.new(diagnostics, [1, 2, 3, 4, 5])
  expect sieve.sift("unused") == [3, 4]
  expect sieve.sift("unused a") == [4]
  expect sieve.sift("unused c") == []
}

test "there's no list for a fragment that's shorter than a piece, or that most messages have" {
  sieve = Sieve.new(errors(["unused a", "unused b", "c"]), [0, 1, 2])
  expect sieve.sift(each("", "d a", "unused")) is none
}

test "sifting finds the same messages as reading them all, in the same order" (seed: u64) {
  var rng = random.new(seed)
  letters = ["a", "b", "c", " ", "é"]
  messages = List.filled_by(100, _ => {
    List.filled_by(rng.below(12), _ => letters[rng.below(letters.size)]).join("")
  })

  on_line: List<Size> = List.filled_by(90, at => at + 10)
  sieve = Sieve.new(errors(messages), on_line)
  for message in messages {
    fragment = message.first_bytes(rng.below(12)).last_bytes(4 + rng.below(8))
    left = sieve.sift(fragment) else continue
    expect left.filter(at => messages[at].contains(fragment))
      == on_line.filter(at => messages[at].contains(fragment))
  }
}
