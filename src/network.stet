// The network as the user gives it, checked once so that the rest of the package can rely on it.

// Joins two nodes, in both directions. An edge that has a repair time is broken or not yet built.
pub data Edge { from: Int, to: Int, repair_time: Int? }

pub fn Edge.working(from: Int, to: Int) -> Edge { Edge { from, to, repair_time: none } }

pub fn Edge.broken(from: Int, to: Int, repair_time: Int) -> Edge { Edge { from, to, repair_time } }

// The end that isn't `node`, which has to be one of the two.
pub fn Edge.other_end(self, node: Int) -> Int {
  if @from == node { @to } else { @from }
}

// Each case holds the number of the node or the edge that's at fault.
pub type NetworkError =
  | negative_importance(Int)
  | unknown_source(Int)
  | unknown_end(Int)
  | negative_repair_time(Int)
  | too_much_importance
  | too_much_repair_time

NetworkError is Shown {
  fn text(self) -> Text {
    match self {
      :negative_importance(node) => "node {node} has a negative importance"
      :unknown_source(node) => "source {node} isn't a node"
      :unknown_end(edge) => "edge {edge} has an end that isn't a node"
      :negative_repair_time(edge) => "edge {edge} has a negative repair time"
      :too_much_importance => "the importances add up to more than an Int holds"
      :too_much_repair_time => "the repair times add up to more than an Int holds"
    }
  }
}

// A node's number is its position in `importance`, and an edge's is its position in `edges`.
pub type Network {
  pub readonly importance: List<Int>,
  pub readonly edges: List<Edge>,
  pub readonly sources: List<Int>,
  // For each node, the numbers of the edges that end there.
  pub readonly edges_at: List<List<Size>>,
}
  claim every weight in @importance { weight >= 0 }
  claim every source in @sources { 0 <= source < @importance.size }
  claim every edge in @edges {
    0 <= edge.from < @importance.size and 0 <= edge.to < @importance.size
  }
  claim every edge in @edges { (edge.repair_time else 0) >= 0 }
  claim @importance.sum() <= Int.max_value() and total_repair_time(@edges) <= Int.max_value()
  claim lists_edges_by_node(@importance.size, @edges, @edges_at)

pub fn Network.new(
  take importance: List<Int>,
  take edges: List<Edge>,
  take sources: List<Int>,
) -> Network fails NetworkError {
  claim if succeeds {
    result.importance == importance and result.edges == edges and result.sources == sources
  }

  // It's refused just when something is wrong with it, and the error says what is.
  claim succeeds == is_valid_input(importance, edges, sources)
  claim if fails NetworkError(error) { error.is_true_of(importance, edges, sources) }
  claim never panics
  claim terminates

  node_count = importance.size
  if importance.find_where(weight => weight < 0) is some(node) { fail :negative_importance(node) }
  if sources.first_where(source => not 0 <= source < node_count) is some(source) {
    fail :unknown_source(source)
  }

  for number, edge in edges {
    if not (0 <= edge.from < node_count and 0 <= edge.to < node_count) { fail :unknown_end(number) }
    if (edge.repair_time else 0) < 0 { fail :negative_repair_time(number) }
  }

  // With both sums in an Int, so is every time in a schedule, and its total delay fits in an i128.
  if importance.sum(weight => i128(weight)) > Int.max_value() { fail :too_much_importance }
  if edges.sum(edge => i128(edge.repair_time else 0)) > Int.max_value() {
    fail :too_much_repair_time
  }

  edges_at = edges_by_node(node_count, edges)
  Network { importance, edges, sources, edges_at }
}

pub fn Network.node_count(self) -> Size { @importance.size }

fn edges_by_node(node_count: Size, edges: [Edge]) -> List<List<Size>> {
  claim lists_edges_by_node(node_count, edges, result)

  var edges_at = List.filled(node_count, List<Size>())
  for number, edge in edges {
    edges_at[edge.from].push(number)
    edges_at[edge.to].push(number)
  }

  edges_at
}

// Each edge is listed at both of its ends, and nowhere else.
spec fn lists_edges_by_node(node_count: Int, edges: [Edge], edges_at: [List<Size>]) -> Bool {
  edges_at.size == node_count and every node, numbers in edges_at {
    (every number in numbers { number < edges.size and edges[number].ends_at(node) })
      and every number, edge in edges {
        if edge.ends_at(node) { numbers.has(number) }
      }
  }
}

pub spec fn Edge.ends_at(self, node: Int) -> Bool { @from == node or @to == node }

pub spec fn Edge.joins(self, a: Int, b: Int) -> Bool {
  (@from == a and @to == b) or (@from == b and @to == a)
}

pub spec fn total_repair_time(edges: [Edge]) -> Int { edges.sum(edge => edge.repair_time else 0) }

spec fn is_valid_input(importance: [Int], edges: [Edge], sources: [Int]) -> Bool {
  (every weight in importance { weight >= 0 })
    and (every source in sources { 0 <= source < importance.size })
    and (every edge in edges {
      0 <= edge.from < importance.size
        and 0 <= edge.to < importance.size
        and (edge.repair_time else 0) >= 0
    })
    and importance.sum() <= Int.max_value()
    and total_repair_time(edges) <= Int.max_value()
}

spec fn NetworkError.is_true_of(self, importance: [Int], edges: [Edge], sources: [Int]) -> Bool {
  match self {
    :negative_importance(node) => importance.get(node) is some(weight) and weight < 0
    :unknown_source(node) => sources.has(node) and not 0 <= node < importance.size
    :unknown_end(number) => edges.get(number) is some(edge)
      and not (0 <= edge.from < importance.size and 0 <= edge.to < importance.size)
    :negative_repair_time(number) =>
      edges.get(number) is some(edge) and (edge.repair_time else 0) < 0
    :too_much_importance => importance.sum() > Int.max_value()
    :too_much_repair_time => total_repair_time(edges) > Int.max_value()
  }
}
