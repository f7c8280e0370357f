// The step that finds loops within loops.
import graph { Graph }

// Splits a region into the largest groups whose nodes can all reach each other without leaving it.
pub fn components_within(whole: Graph, region: [Size]) -> List<List<Size>> {
  var positions = Map<Size, Int>()
  for position, node in region { positions[node] = position }
  inside = Graph.of_lists(
    region.map(node => whole.successors(node).filter_map(next => positions.get(next)))
  )
  inside.strongly_connected_components()
    .to_lists()
    .map(group => group.map(position => region[position]))
}
