// Which files refer to which, whoever has said so.
import ./paths { SitePath }

pub data RefGraph { refs: Map<SitePath, List<SitePath>> = Map() }

pub fn RefGraph.refs_of(self, path: SitePath) -> List<SitePath> { @refs.get(path) else [] }

// Returns, for each path that any of these files refers to, those of them that do.
pub fn RefGraph.users_among(self, files: [SitePath]) -> Map<SitePath, List<SitePath>> {
  claim every user in files {
    every ref in @refs_of(user) { result.get(ref) is some(users) and users.has(user) }
  }

  claim every ref, users in result {
    every user in users { files.has(user) and @refs_of(user).has(ref) }
  }

  var users = Map<SitePath, List<SitePath>>()
  for path in files {
    for ref in @refs_of(path) { users.get_or_insert(ref, []).push(path) }
  }

  users
}
