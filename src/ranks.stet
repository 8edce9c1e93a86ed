// Ranks files by their references, so that each can be put after or before those that it uses.
import graph
import ./paths { SitePath }
import ./ref_graph { RefGraph }

spec fn is_closed(files: RefGraph, paths: Set<SitePath>) -> Bool {
  every path, refs in files.refs {
    if paths.has(path) {
      every ref in refs { paths.has(ref) }
    }
  }
}

// Following references from one path reaches the other. So no set of paths can hold `from`, and all
// that its members refer to, without holding `to`.
pub spec fn leads_to(files: RefGraph, from: SitePath, to: SitePath) -> Bool {
  every paths: Set<SitePath> {
    if paths.has(from) and is_closed(files, paths) { paths.has(to) }
  }
}

// Whether each of these files leads to all the others.
fn is_circle(files: RefGraph, group: [SitePath]) -> Bool {
  claim if result {
    every from in group {
      every to in group { leads_to(files, from, to) }
    }
  }

  if group.size <= 1 { return true }
  members = Set.of(group)
  users = files.users_among(group)
  after =
    graph.reachable([group[0]], path => if members.has(path) { files.refs_of(path) } else { [] })
  before = graph.reachable([group[0]], path => users.get(path) else [])
  proof all_follow(files, after.keys(), group[0])
  proof all_precede(files, before.keys(), group[0])
  group.all(path => after.has(path) and before.has(path))
}

proof fn all_follow(files: RefGraph, order: [SitePath], start: SitePath) {
  require every at, path in order {
    path == start or any earlier in 0..at { files.refs_of(order[earlier]).has(path) }
  }

  claim every path in order { leads_to(files, start, path) }

  if order.size > 0 { all_follow(files, order[..order.size - 1], start) }
}

proof fn all_precede(files: RefGraph, order: [SitePath], start: SitePath) {
  require every at, path in order {
    path == start or any earlier in 0..at { files.refs_of(path).has(order[earlier]) }
  }

  claim every path in order { leads_to(files, path, start) }

  if order.size > 0 { all_precede(files, order[..order.size - 1], start) }
}

// A ranked file is above each one that it refers to, if both are changing, or level with it if
// they're in a circle.
pub spec fn is_ranked(files: RefGraph, changing: Set<SitePath>, ranks: Map<SitePath, Int>) -> Bool {
  every path, rank in ranks {
    every ref in files.refs_of(path) {
      if changing.has(path) {
        ranks.get(ref) is some(below)
          and (below < rank or below == rank and leads_to(files, ref, path))
      }
    }
  }
}

// Ranks each of the changing files above all the changing files that it leads to, even by way of
// others. Files that lead to each other can't be put in order, so they share a rank.
pub fn ranks_of(changing: Set<SitePath>, files: RefGraph) -> Map<SitePath, Int> {
  claim is_ranked(files, changing, result)

  var edges = List<(SitePath, SitePath)>()
  for path, refs in files.refs {
    for ref in refs { edges.push((path, ref)) }
  }

  // The library doesn't prove its groups, so each is checked before it's relied on.
  var ranks = Map<SitePath, Int>()
  for group in graph.strongly_connected_components(changing.keys(), edges) {
    invariant is_ranked(files, changing, ranks)

    rank = rank_of_group(group, changing, files, ranks)
    spec earlier = ranks
    for at, path in group {
      invariant every other: SitePath {
        ranks.get(other) == if group[..at].has(other) { rank } else { earlier.get(other) }
      }

      ranks[path] = rank
    }
  }

  ranks
}

fn rank_of_group(
  group: [SitePath],
  changing: Set<SitePath>,
  files: RefGraph,
  ranks: Map<SitePath, Int>,
) -> Int {
  claim every path in group { not ranks.has(path) }
  claim every path in group {
    every ref in files.refs_of(path) {
      if changing.has(path) {
        (ranks.get(ref) is some(below) and below < result)
          or (group.has(ref) and leads_to(files, ref, path))
      }
    }
  }

  if group.any(path => ranks.has(path)) { panic("a file is in only one group") }
  members = Set.of(group)
  var below = 0
  for path in group {
    for ref in files.refs_of(path) {
      if members.has(ref) { continue }
      below = max(below, ranks.get(ref) else panic("a group comes after those that it uses"))
    }
  }

  if not group.any(path => changing.has(path)) { return below }
  if not is_circle(files, group) { panic("a group's files lead to each other") }
  below + 1
}
