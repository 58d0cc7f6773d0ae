import random

fn links_of(size: Size, serves: fn(Int, Int) -> Bool) -> List<List<Bool>> {
  List.filled_by(size, row => List.filled_by(size, column => row == column or serves(row, column)))
}

fn work_for(links: [List<Bool>]) -> Int {
  count_eliminations(links, choose(links), Int.max_value())
}

test "a chain starts from its end, whichever way it runs" {
  expect choose(links_of(4, (provider, user) => user == provider + 1)) == [3, 2, 1, 0]
  expect choose(links_of(4, (provider, user) => user == provider - 1)) == [0, 1, 2, 3]
}

test "with no cycle, each service takes one elimination, in any order" (seed: u64) {
  var rng = random.new(seed)
  var levels = List.filled_by(rng.below(20), at => at)
  rng.shuffle(edit levels)
  links =
    links_of(levels.size, (provider, user) => levels[provider] < levels[user] and rng.below(4) == 0)
  expect work_for(links) == links.sum(row => row.count(is_linked => is_linked) - 1)
}

test "the list's order is used where it takes less work" {
  // They sit in a row and serve their neighbors. Each one that's listed halves what's left.
  seats = [7, 3, 11, 1, 5, 9, 13, 0, 2, 4, 6, 8, 10, 12, 14]
  links = links_of(15, (provider, user) => (seats[provider] - seats[user]).abs() == 1)
  expect choose(links) == List.filled_by(15, at => 14 - at)
}
