// Says who owns a path, and what still uses it.
import time
import ./ledger { Record }
import ./paths { SitePath, is_among }
import ./state { State }

fn holders(record: Record) -> Text {
  if not record.owners.is_empty() { return "owned by {record.owners.join(", ")}" }
  if record.left_by is some(name) and not record.is_by_hand { return "left by {name}" }
  "added by hand"
}

fn status(state: State, path: SitePath) -> Text {
  record = state.ledger.files.get(path) else return "added by hand"
  remark = match state.disk.at(path) {
    :nothing => ", but missing"
    :folder | :special => ", but replaced by hand"
    :file(some(found)) if found != record.digest => ", but edited by hand"
    :file(_) if record.is_by_hand and not record.owners.is_empty() => ", and added by hand"
    :file(_) => ""
  }

  holders(record) + remark
}

fn hold_remark(state: State, path: SitePath) -> Text {
  hold = state.ledger.hold_on(path) else return ""
  if state.disk.time >= hold.until { return "" }
  ", held until {time.Timestamp.of(hold.until).format_fixed(0)}"
}

// A user's contents may not have been read, so this only tells whether it's there.
fn user_status(state: State, user: SitePath) -> Text {
  if state.disk.has_file(user) and state.ledger.files.get(user) is some(record) {
    holders(record)
  } else {
    status(state, user)
  }
}

// Describes the files that are at or below the asked paths, or else all that were published. The
// survey must have read those that the ledger knows, if it could.
pub fn report(state: State, asked: Set<SitePath>) -> List<Text> {
  var shown = Set.of(state.ledger.files.keys())
  if not asked.is_empty() {
    shown.extend(state.disk.entries.keys().filter(path => state.disk.at(path) is not :folder))
    shown.retain(path => is_among(path, asked))
  }

  users = state.users()
  var lines = List<Text>()
  for path in shown.keys().sorted() {
    lines.push("{path}: {status(state, path)}{hold_remark(state, path)}")
    for user in Set.of(users.get(path) else []).keys().sorted() {
      lines.push("  used by {user}, {user_status(state, user)}")
    }
  }

  lines
}

pub fn is_known(state: State, path: SitePath) -> Bool {
  state.disk.at(path) is not :nothing or state.ledger.files.has(path)
}
