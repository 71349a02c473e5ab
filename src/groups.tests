import graph { Graph }
import random

test "a group comes after those that it links to" {
  found = of([[1], [2], [1, 3], [], [4]])
  expect found.order == [3, 1, 2, 0, 4]
  expect found.number_of == [3, 1, 1, 0, 4]
}

test "a graph may be empty" { expect of([]).order == [] }

test "the groups are the graph library's strongly connected components" (seed: u64) {
  var rng = random.new(seed)
  size = 1 + rng.below(30)
  links = List.filled_by(size, _ => List.filled_by(rng.below(4), _ => Int(rng.below(size))))
  numbers = of(links).number_of
  labels = Graph.of_lists(links).strongly_connected_components().labels
  expect numbers.map(number => numbers.find(number)) == labels.map(label => labels.find(label))
}
