// Which folders a publication makes, and which of the publisher's own it removes.
import ./paths { SitePath, folders_above }
import ./state { State }

pub data Folders {
  // Both of these are sorted, so a folder comes before those inside it.
  new: List<SitePath>,
  emptied: List<SitePath>,
  // The folders that are the publisher's afterwards.
  own: Set<SitePath>,
}

// Returns the folders that have something in them after these changes.
fn occupied_folders(state: State, writes: [SitePath], removals: Set<SitePath>) -> Set<SitePath> {
  var occupied = Set.of(writes.flat_map(path => folders_above(path)))
  for path, found in state.disk.entries {
    stays = if found is :folder {
      not state.ledger.folders.has(path)
    } else {
      not removals.has(path)
    }

    if stays { occupied.extend(folders_above(path)) }
  }

  occupied
}

pub fn Folders.after(state: State, writes: [SitePath], removals: Set<SitePath>) -> Folders {
  claim every path in result.new { result.own.has(path) }
  claim every path in result.emptied { state.ledger.folders.has(path) }
  claim every path in result.own {
    state.ledger.folders.has(path) or state.disk.entries.get(path) is not some(:folder)
  }

  existing = state.ledger.folders.filter(folder => state.disk.at(folder) is :folder)
  occupied = occupied_folders(state, writes, removals)
  new = occupied.filter(folder => state.disk.at(folder) is not :folder)
  prove every path in new { state.disk.entries.get(path) is not some(:folder) }
  Folders {
    new: new.keys().sorted(),
    emptied: existing.difference(occupied).keys().sorted(),
    own: existing.intersection(occupied).union(new),
  }
}
