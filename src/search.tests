import ./profile { ceiling }

// Returns each guess of a search in which just the numbers up to `answer` fit.
fn Search.guesses(edit self, answer: Count) -> List<Count> {
  var tried = List<Count>()
  while @guess() is some(guess) {
    tried.push(guess)
    @narrow(guess, guess <= answer)
  }

  tried
}

test "a search finds the answer, with the shortcut or without" (answer: Count, is_hopeful: Bool) {
  var search = Search.new(0, ceiling)
  if is_hopeful { search.try_high_next() }
  expect search.guesses(answer).size <= 121 and search.low == answer
}

test "the shortcut is one guess, and then the search doubles as usual" {
  (answer, expected) = each((100, [100].list()), (4, [100, 1, 3, 7, 5, 4].list()))
  var search = Search.new(0, 100)
  search.try_high_next()
  expect search.guesses(answer) == expected
}
