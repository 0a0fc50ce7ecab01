// Fills in a town's published count of households, and then catches a misprint in it.
import totals { Tree }

fn main() {
  var tree = Tree.new("Town", :rounded(1200, 100, :half_up))
  north = tree.add(tree.root(), "North", :exact(700))
  _ = tree.add(north, "Harbor", :exact(450))
  _ = tree.add(north, "Hills", :unknown)
  south = tree.add(tree.root(), "South", :unknown)
  delta = tree.add(south, "Delta", :unknown)
  _ = tree.add(south, "Dunes", :between(1, 9))  // The report only says "fewer than 10".

  solution = tree.solve()
  filling = solution.filling()
  for id in tree.ids() {
    note = if solution.known(id) is not none { "known" } else { "such as {filling[id]}" }
    Console.print("{tree.name(id).pad_end(7)}{solution.range(id)} ({note})")
  }

  if solution.explain(delta, :high) is some(explanation) { Console.print("{explanation}.") }

  tree.set_entry(delta, :exact(600))
  _ = tree.solve() catch contradiction { Console.print("With 600 for Delta: {contradiction}.") }
}
