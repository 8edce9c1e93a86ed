// Which files refer to which, whoever has said so.
import graph
import ./paths { SitePath }

pub data RefGraph { refs: Map<SitePath, List<SitePath>> = Map() }

pub fn RefGraph.refs_of(self, path: SitePath) -> List<SitePath> { @refs.get(path) else [] }

pub fn RefGraph.without(self, files: Set<SitePath>) -> RefGraph {
  claim every path: SitePath {
    result.refs.get(path) == if files.has(path) { none } else { @refs.get(path) }
  }

  RefGraph { refs: @refs.filter((path, _) => not files.has(path)) }
}

// Returns the references of both. One that they share is listed twice.
pub fn RefGraph.union(self, other: RefGraph) -> RefGraph {
  claim every path: SitePath {
    result.refs.has(path) == (@refs.has(path) or other.refs.has(path))
      and result.refs_of(path) == @refs_of(path) + other.refs_of(path)
  }

  var both = copy @refs
  for path, refs in other.refs { both[path] = @refs_of(path) + refs }
  RefGraph { refs: both }
}

// Returns these paths, and all that they lead to.
pub fn RefGraph.reached_from(self, starts: [SitePath]) -> Set<SitePath> {
  claim every path in starts { result.has(path) }
  claim every path in result {
    every ref in @refs_of(path) { result.has(ref) }
  }

  claim every path in result {
    starts.has(path) or any user in result { @refs_of(user).has(path) }
  }

  graph.reachable(starts, path => @refs_of(path))
}

// Returns, for each path that any of these files refers to, those of them that do.
pub fn RefGraph.users_among(self, files: [SitePath]) -> Map<SitePath, List<SitePath>> {
  claim every user in files {
    every ref in @refs_of(user) { result.get(ref) is some(users) and users.has(user) }
  }

  claim every ref, users in result {
    every user in users { files.has(user) and @refs_of(user).has(ref) }
  }

  var users = Map<SitePath, List<SitePath>>()
  for path in files {
    for ref in @refs_of(path) { users.get_or_insert(ref, []).push(path) }
  }

  users
}
