// Files enter and leave the site by way of the staging folder, so a run that dies can leave a
// person's file there. The journal lets the next run tell it from the publisher's own.
import json { Json }
import ./ledger { Digest }
import ./paths { SitePath, state_folder }
import ./plan { Plan }
import ./state { State }
import ./submission { Submission }

pub const staging_folder = "{state_folder}/staging"
pub const journal_file = "{staging_folder}/journal.json"

// Older versions used this name too, so it can't change.
const removal_prefix = "removed"

// A place in the staging folder, which only the step at `path` uses.
pub data Slot {
  place: Text,
  path: SitePath,
  // The contents that were published at the path, or were about to be.
  digests: List<Digest>,
}

// It's saved once the drafts are whole, and before the first step. So while there's no journal, the
// staging folder holds only drafts.
pub data Journal { slots: List<Slot> = [] }

pub Journal is Json { is_saved = true }

// Where an output waits, and where the file that it replaces ends up.
pub fn draft_place(submission: Submission, path: SitePath) -> Text {
  position = submission.outputs.position(path) else panic("only outputs are staged")
  "{staging_folder}/draft-{position}"
}

pub fn removal_place(state: State, path: SitePath) -> Text {
  position = state.ledger.files.position(path) else panic("only published files are removed")
  "{staging_folder}/{removal_prefix}-{position}"
}

// Whether this name in the staging folder is a removal's, by this version or an older one. Without
// a good journal, nothing else tells a removed file from a draft.
pub fn is_removal_name(name: Str) -> Bool { name.starts_with(removal_prefix) }

// Older versions kept no journal. They numbered their drafts, and had one place for all removals.
pub fn is_older_name(name: Str) -> Bool {
  name == removal_prefix or name.parse_digits(10) is not none
}

// A new file has a slot too, since a power cut can undo its move after a person has edited it.
pub fn Journal.of(state: State, submission: Submission, plan: Plan) -> Journal {
  writes = plan.writes.map(path => {
    var digests: List<Digest> = [submission.outputs[path].digest]
    if state.disk.has_file(path) { digests.push(state.ledger.files[path].digest) }
    Slot { place: draft_place(submission, path), path, digests }
  })

  removals = plan.removals.keys().map(path => {
    Slot { place: removal_place(state, path), path, digests: [state.ledger.files[path].digest] }
  })

  Journal { slots: writes + removals }
}
