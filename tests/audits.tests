import totals { Audit, Contradiction, Id, Side, Tree }
import ./by_hand
import ./model { SmallTree }
import ./planted

const country = Id(0)
const north = Id(1)
const south = Id(2)
const ash = Id(3)
const birch = Id(4)
const cedar = Id(5)
const dale = Id(6)

fn table_with(misprints: [(Id, Int)]) -> Tree {
  var tree = Tree.new("Country", :exact(100))
  _ = tree.add(country, "North", :exact(60))
  _ = tree.add(country, "South", :exact(40))
  _ = tree.add(north, "Ash", :exact(25))
  _ = tree.add(north, "Birch", :exact(35))
  _ = tree.add(south, "Cedar", :exact(10))
  _ = tree.add(south, "Dale", :unknown)
  for (id, figure) in misprints { tree.set_entry(id, :exact(figure)) }
  tree
}

fn conflicting(audit: Audit) -> List<List<Id>> {
  audit.findings.map(finding => finding.contradiction.nodes())
}

fn corrections(audit: Audit) -> List<List<Text>> {
  audit.findings.map(
    finding => finding.suspects.map(suspect => "{suspect.name}: {suspect.correction}")
  )
}

test "a table with no misprint has nothing set aside" {
  audit = table_with([]).audit()
  expect audit.findings.is_empty() and audit.set_aside.is_empty()
  expect "{audit}" == "No contradictions"
  expect audit.solution.known(dale) == 30
}

test "a misprinted total is worked out from the rest, and the tree is left as it was" {
  tree = table_with([(north, 90)])
  audit = tree.audit()
  expect audit.set_aside == [north, ash, birch]
  expect audit.solution.known(north) == 60 and audit.solution.known(dale) == 30
  expect "{audit.solution.range(ash)}" == "0 to 60"
  expect "{audit}" == """
    North is at least 90, but its parts come to at most 60, because Ash is at most 25 and Birch is at most 35
      North may be wrong, and would have to be 60
    """
  for side in Side.all {
    why = audit.solution.explain(north, side) else panic("North has both ends")
    expect (why.added + why.subtracted).map(bound => bound.node) == [country, south]
  }

  expect tree.entry(north) == :exact(90)
  expect tree.solve() fails Contradiction { .. }
}

test "misprints in two branches are both found" {
  audit = table_with([(birch, 53), (cedar, 110)]).audit()
  expect conflicting(audit) == [[north, ash, birch], [south, cedar]]
  expect corrections(audit) == [["North: 78", "Ash: 7", "Birch: 35"], ["Cedar: 0 to 40"]]
  expect audit.set_aside == [north, south, ash, birch, cedar]
  expect "{audit.solution.range(dale)}" == "0 to 100"
  expect "{audit}" == """
    North is at most 60, but its parts come to at least 78, because Ash is at least 25 and Birch is at least 53
      North may be wrong, and would have to be 78
      Ash may be wrong, and would have to be 7
      Birch may be wrong, and would have to be 35
    South is at most 40, but its parts come to at least 110, because Cedar is at least 110
      Cedar may be wrong, and would have to be 0 to 40
    """
}

test "a contradiction can show only once another is set aside" {
  audit = table_with([(ash, 250), (birch, 350)]).audit()
  expect conflicting(audit) == [[country, ash], [north, birch]]
  expect "{audit.solution.range(country)}" == "at least 40"
  expect "{audit}" == """
    Country is at most 100, but its parts come to at least 250, because Ash is at least 250
      Country may be wrong, and would have to be at least 290
      Ash may be wrong, and would have to be 0 to 60
    North is at most 60, but its parts come to at least 350, because Birch is at least 350
      North may be wrong, and would have to be at least 350
      Birch may be wrong, and would have to be 0 to 60
    """
  expect audit.solution.known(dale) == 30
}

test "two misprints can be in one contradiction" {
  audit = table_with([(north, 90), (ash, 20)]).audit()
  expect conflicting(audit) == [[north, ash, birch]]
  expect "{audit}" == """
    North is at least 90, but its parts come to at most 55, because Ash is at most 20 and Birch is at most 35
      No one entry accounts for it
    """
  expect audit.solution.known(north) == 60
}

test "a part that's too large by itself leaves its siblings in" {
  audit = table_with([(birch, 350)]).audit()
  expect audit.set_aside == [north, birch]
  expect audit.solution.known(birch) == 35
  expect audit.solution.filling().items == [100, 60, 40, 25, 35, 10, 30]
  expect "{audit}" == """
    North is at most 60, but its parts come to at least 350, because Birch is at least 350
      Birch may be wrong, and would have to be 35
    """
}

test "a rounded total that's set aside leaves no upper end" {
  var tree = Tree.new("Town", :rounded(1200, 100, :half_up))
  _ = tree.add(tree.root(), "North", :exact(700))
  _ = tree.add(tree.root(), "South", :exact(600))
  audit = tree.audit()
  expect audit.set_aside == tree.ids()
  expect tree.ids().all(id => "{audit.solution.range(id)}" == "at least 0")
  expect "{audit}" == """
    Town is at most 1249, but its parts come to at least 1300, because North is at least 700 and South is at least 600
      Town may be wrong, and would have to be 1300
      North may be wrong, and would have to be 550 to 649
      South may be wrong, and would have to be 450 to 549
    """
}

test "an audit isn't changed by later edits to its tree" {
  var tree = table_with([(birch, 350)])
  audit = tree.audit()
  tree.set_entry(birch, :exact(35))
  tree.set_entry(cedar, :exact(11))
  _ = tree.add(dale, "Dell", :unknown)
  expect audit.set_aside == [north, birch]
  expect audit.solution.known(dale) == 30 and audit.solution.tree.size() == 7
  expect tree.audit().solution.known(dale) == 29
}

test "an entry between a total and its parts limits their corrections" {
  var tree = table_with([(ash, 80), (birch, 30)])
  tree.set_entry(north, :between(95, 200))
  tree.set_entry(south, :unknown)
  tree.set_entry(cedar, :unknown)
  audit = tree.audit()
  expect audit.set_aside == [country, ash, birch]
  expect corrections(audit) == [["Country: at least 110", "Ash: 65 to 70", "Birch: 15 to 20"]]
}

test "a part isn't a suspect if the entries under it rule its correction out" {
  var tree = table_with([(south, 50)])
  expect corrections(tree.audit()) == [["Country: 110", "South: 40"]]
  tree.set_entry(birch, :unknown)
  expect corrections(tree.audit()) == [["Country: 110", "North: 50", "South: 40"]]
}

test "a correction can be larger than an Int" {
  top = Int.max_value()
  var tree = Tree.new("All", :exact(top - 1))
  for name in ["A", "B", "C"] { _ = tree.add(tree.root(), name, :exact(top)) }
  expect corrections(tree.audit()) == [["All: {i128(top) * 3}"]]
}

test "setting a contradiction aside can hide another misprint" {
  var tree = Tree.new("Country", :exact(100))
  _ = tree.add(country, "North", :exact(60))
  _ = tree.add(country, "South", :exact(45))
  _ = tree.add(north, "Ash", :exact(25))
  _ = tree.add(north, "Birch", :exact(350))
  audit = tree.audit()
  expect conflicting(audit) == [[north, birch]]
  expect "{audit}" == """
    North is at most 60, but its parts come to at least 350, because Birch is at least 350
      No one entry accounts for it
    """
  expect audit.solution.known(north) == 55 and audit.solution.known(birch) == 30
  expect audit.filling_as_printed().items == [100, 55, 45, 25, 30]
}

test "a contradiction's parts can be at different depths" {
  var tree = Tree.new("Total", :exact(10))
  a = tree.add(tree.root(), "A", :unknown)
  b = tree.add(tree.root(), "B", :exact(6))
  _ = tree.add(tree.root(), "C", :exact(3))
  d = tree.add(a, "D", :exact(6))
  _ = tree.add(a, "E", :exact(6))
  audit = tree.audit()
  expect conflicting(audit) == [[tree.root(), b, d]]
  expect corrections(audit) == [["Total: 21"]]

  // D comes before B in an indented table, so it gets what room there is.
  expect audit.filling_as_printed().items == [10, 7, 0, 3, 1, 6]
}

fn expect_as_by_hand(tree: Tree) {
  audit = tree.audit()
  found = by_hand.contradictions(tree)
  expect audit.findings.map(finding => finding.contradiction) == found
  expect audit.set_aside == by_hand.entries_of(found)
  for finding in audit.findings {
    expect finding.suspects == by_hand.suspects(tree, found, finding.contradiction)
  }

  rest = by_hand.without(tree, audit.set_aside).solve()
  expect audit.solution.filling().items == rest.filling().items
  for id in tree.ids() {
    expect audit.solution.tree.entry(id) == rest.tree.entry(id)
    expect audit.solution.range(id) == rest.range(id)
    for side in Side.all {
      expect audit.solution.explain(id, side) == rest.explain(id, side)
      why = audit.solution.explain(id, side) else continue
      expect not (why.added + why.subtracted).any(bound => audit.set_aside.has(bound.node))
    }
  }
}

test "a small tree's audit is the one made by hand" (small: SmallTree) {
  expect_as_by_hand(small.build())
}

test "with many misprints, a larger tree's audit is the one made by hand" (seed: u64) {
  expect_as_by_hand(planted.misprinted(seed))
}

fn expect_one_misprint_is_caught(tree: Tree) {
  audit = tree.audit()
  _ = tree.solve() catch _ {
    for id in tree.ids() {
      mended = by_hand.without(tree, [id]).solve() catch _ { continue }
      expect audit.findings.size == 1
      expect audit.findings[0].suspects.any(suspect => suspect.node == id)
      for other in tree.ids() {
        kept = audit.solution.range(other)
        possible = mended.range(other)
        expect kept.has(possible.low) and kept.has(possible.high else i128.max_value())
      }
    }
  }
}

test "an entry that alone spoils a tree is a suspect, and the rest lose no figure" (seed: u64) {
  sample = planted.plant(seed)
  for id in sample.tree.ids() {
    for wrong in [0, Int(sample.truth[Int(id)]) * 3 + 50] {
      var tree = copy sample.tree
      tree.set_entry(id, :exact(wrong))
      expect_one_misprint_is_caught(tree)
    }
  }
}

test "a correction holds just the figures that a search of fillings allows" (small: SmallTree) {
  tree = small.build()
  audit = tree.audit()
  for finding in audit.findings {
    entries = finding.contradiction.nodes()
    for id in entries {
      var trial = by_hand.without(tree, audit.set_aside.filter(other => not entries.has(other)))
      correction = finding.suspects.first_where(suspect => suspect.node == id)?.correction
      for figure in 0..=8 {
        trial.set_entry(id, :exact(figure))
        expect model.all_fillings(trial).is_empty() != (correction?.has(figure) else false)
      }
    }
  }
}
