import ./transfer { Microliters }
import ./worklist { Worklist }

fn part_sizes(microliters: Microliters) -> List<Int> {
  parts = split(Worklist.parse("1:A1 -> 2:A1 {microliters}").transfers)
  parts.map(part => Int(part.microliters))
}

test part_sizes {
  1   => [1]
  200 => [200]
  201 => [101, 100]
  400 => [200, 200]
  401 => [134, 134, 133]
}

test "a volume is split evenly, into as few parts as will fit" (microliters: Microliters) {
  sizes = part_sizes(microliters)
  expect sizes.sum() == microliters
  expect (sizes.size - 1) * 200 < microliters
  expect sizes.all(size => sizes[0] - 1 <= size <= sizes[0] <= 200)
}

test "the parts stay in their transfer's place" {
  parts = split(Worklist.parse("1:A1 -> 2:A1 300\n2:A1 -> 3:A1 5").transfers)
  expect parts.map(part => "{part.line} {part.from} {part.to} {part.microliters}")
    == ["1 1:A1 2:A1 150", "1 1:A1 2:A1 150", "2 2:A1 3:A1 5"]
}
