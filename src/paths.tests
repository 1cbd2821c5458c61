import graph

type Node = Int where 0 <= it < 12
data Edge { one: Node, other: Node, is_closed: Bool }

fn Edge.joins(self, one: Str, other: Str) -> Bool {
  ("{@one}", "{@other}") == (one, other) or ("{@one}", "{@other}") == (other, one)
}

fn is_open(edges: [Edge], one: Str, other: Str) -> Bool {
  edges.any(edge => edge.joins(one, other) and not edge.is_closed)
}

fn search(edges: [Edge], start: Node, goal: Node, max_steps: Size = 11) -> List<Text>? {
  everyone = List.filled_by(12, node => "{node}")
  shortest(
    "{start}",
    "{goal}",
    max_steps,
    member => everyone.filter(other => edges.any(edge => edge.joins(member, other))),
    (one, other) => is_open(edges, one, other),
  )
}

test "it finds a path just when the graph library does, and one as short" (edges: List<Edge>) {
  network = graph.Graph.of_lists(List.filled_by(12, one => {
    List.filled_by(12, other => other).filter(other => is_open(edges, "{one}", "{other}"))
  }))

  for goal in 1..12 {
    found = search(edges, 0, goal)
    expect found?.size == network.shortest_path(0, node => node == goal)?.size
    path = found else continue
    for max_steps in 0..12 {
      expect search(edges, 0, goal, max_steps)
        == if path.size - 1 <= max_steps { found } else { none }
    }

    expect path[0] == "0" and path[path.size - 1] == "{goal}"
    for at in 1..path.size { expect is_open(edges, path[at - 1], path[at]) }
  }
}

test "it takes the long way round a ring if the short way is closed" {
  ring = List.filled_by(12, at => Edge { one: at, other: (at + 1) % 12, is_closed: at == 0 })
  expect search(ring, 0, 1)?.join(" ") == "0 11 10 9 8 7 6 5 4 3 2 1"
}
