import ./county { Batch }

const first = BoxId(0)
const second = BoxId(1)

fn two_batches() -> Ledger {
  Ledger.new([1, 2].map(number => Batch { number: u32(number), layout: "town", sheets: 10 }))
}

fn votes(yes: Int, no: Int) -> Votes {
  Map.of_pairs([
    (Choice { contest: 0, candidate: 0 }, yes),
    (Choice { contest: 0, candidate: 1 }, no),
  ])
}

fn Ledger.scan(edit self, id: BoxId, ticket: Int, yes: Int, no: Int) {
  _ = @record(id, Scan { ticket, sheets: yes + no, votes: votes(yes, no) })
}

fn problems(book: Ledger) -> List<(Int, Problem)> {
  discrepancies(book).map(found => (found.scan.ticket, found.problem))
}

test "a wrong count adds nothing, and stays up for review after a good rescan" {
  var book = two_batches()
  book.scan(first, 1, 6, 4)
  book.scan(second, 2, 8, 1)
  expect Tally.of(book) == Tally { counted: [first], outstanding: [second], votes: votes(6, 4) }
  expect problems(book) == [(2, :wrong_count)]

  book.scan(second, 3, 8, 2)
  expect Tally.of(book) == Tally { counted: [first, second], outstanding: [], votes: votes(14, 6) }
  expect problems(book) == [(2, :wrong_count)]
}

test "a rescan that reads other votes replaces them, and is pointed out" {
  var book = two_batches()
  book.scan(first, 1, 6, 4)
  book.scan(first, 2, 7, 3)
  book.scan(first, 3, 7, 3)
  expect Tally.of(book).votes == votes(7, 3)
  expect problems(book) == [(1, :different_votes(votes(7, 3)))]
}

test "a rescan in parts is compared with the whole only once it's complete" {
  var book = two_batches()
  book.scan(first, 1, 6, 4)
  (front, back) = book.divide(first)
  book.scan(front, 2, 4, 1)
  expect Tally.of(book).votes == votes(6, 4) and problems(book) == []

  book.scan(back, 3, 3, 2)
  expect Tally.of(book).votes == votes(7, 3)
    and problems(book) == [(1, :different_votes(votes(7, 3)))]

  book.scan(back, 4, 2, 3)
  expect Tally.of(book).votes == votes(6, 4)
    and problems(book) == [(3, :different_votes(votes(2, 3)))]
}

test "a count of zero is the same as a choice that's left out" {
  var book = two_batches()
  book.scan(first, each(1, 3), 10, 0)
  only_yes = Map.of_pairs([(Choice { contest: 0, candidate: 0 }, 10)])
  _ = book.record(first, Scan { ticket: 2, sheets: 10, votes: only_yes })
  expect problems(book) == []
}

test "discrepancies are listed by batch, and then by ticket" {
  var book = two_batches()
  (front, _) = book.divide(first)
  book.scan(second, 1, 40, 0)
  book.scan(front, 4, 0, 0)
  book.scan(first, 3, 6, 4)
  book.scan(first, 2, 5, 5)
  expect problems(book)
    == [(2, :different_votes(votes(6, 4))), (4, :wrong_count), (1, :wrong_count)]
}
