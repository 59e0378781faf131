import ./samples { ash, birch }

type Position = Int where 0 <= it <= 5
type Step = put(Position) | remove(Position)

// Only Ash reads the rural layout, and nothing reads overseas.
const layouts: List<Text> = ["overseas", "rural", "town", "rural", "town", "town"]

test "a scanner's next box is the earliest that it can read, however boxes come and go" (
  steps: List<Step>,
) {
  register = Register.new(samples.county_with([]).scanners)
  var shelf = Shelf.new(register), waiting = Set<Position>()
  for step in steps {
    match step {
      :put(at) => {
        shelf.put(BoxId(at), layouts[at], register)
        waiting.add(at)
      }
      :remove(at) => {
        shelf.remove(BoxId(at), layouts[at], register)
        waiting.swap_remove(at)
      }
    }

    for (scanner, readable) in [(ash, "town rural"), (birch, "town")] {
      first = waiting.keys().filter(at => readable.contains(layouts[at])).min()
      expect shelf.next_for(scanner) == first.map(at => BoxId(at))
    }
  }
}
