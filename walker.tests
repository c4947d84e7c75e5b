test "a walk visits each missing block once, even as its numbers start again" {
  var graph = Graph.new(), walker = Walker.new()
  sources = List.filled_by(6, _ => graph.add_calculated(1, 1, []))
  middle = graph.add_calculated(1, 1, sources)
  top = graph.add_calculated(1, 1, [middle, sources[0]])
  walker.cover(graph.nodes.size)
  for block in [top, sources[5]] { walker.note_in_memory(block) }
  walker.walk_number = in_memory - 3
  for _ in 0..5 {
    var visited = List<Block>()
    walker.begin()
    walker.reach_inputs(graph, top)
    while walker.next() is some(visit) {
      visited.push(visit.block)
      walker.reach_inputs(graph, visit.block)
    }

    expect visited.sorted() == sources[..5] + [middle]
  }
}
