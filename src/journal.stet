// The file that lists the changes which may have reached the controller and aren't over yet. The
// controller can't list them all itself, since a request may still be on its way there.
import io
import json { Json }
import ./safety { Change }
import ./site { Number }

// `revision` is the radio's revision before the change. The controller accepts it at no other.
// `waited` is none until a run has given up waiting for the radio, since the latest request.
pub data Entry { radio: Text, from: Number, to: Number, revision: Int, waited: Wait? = none }

// `had_begun` says whether the restart was under way throughout, or its request was still in doubt.
pub data Wait { ms: Int, had_begun: Bool }

pub fn Entry.change(self) -> Change { Change { radio: @radio, from: @from, to: @to } }

pub fn Entry.is_same_change(self, other: Entry) -> Bool {
  @radio == other.radio and @from == other.from and @to == other.to and @revision == other.revision
}

// `controller` is the address that the changes were sent to. Older journals don't have it.
data JournalFile { controller: Text? = none, unconfirmed: List<Entry> }
JournalFile is Json { is_saved = true }

pub data Unusable { reason: Text }

fn read_file(folder: Path) -> JournalFile {
  // A mistyped folder mustn't pass for an empty journal, so it has to exist already.
  _ = io.list_names(folder) catch e { fail Unusable { reason: "{e}" } }
  saved = io.read("{folder}/journal.json") catch e {
    if e.reason is :missing { return JournalFile { unconfirmed: [] } }
    fail Unusable { reason: "{e}" }
  }

  json.decode_saved<JournalFile>(saved) catch e {
    fail Unusable { reason: "journal.json is damaged: {e}" }
  }
}

spec fn is_same_address(a: Text, b: Text) -> Bool { a == b or a == b + "/" or a + "/" == b }

// Returns the unconfirmed changes, and fails if they were sent to a controller at another address.
pub fn load(folder: Path, address: Text) -> List<Entry> {
  claim if succeeds {
    last read_file returned file
      and result == file.unconfirmed
      and if file.controller is some(recorded) {
        result.is_empty() or is_same_address(recorded, address)
      }
  }

  file = read_file(folder)
  if file.controller is some(recorded)
      and not file.unconfirmed.is_empty()
      and recorded.trim_suffix("/") != address.trim_suffix("/") {
    fail Unusable {
      reason: "its unconfirmed changes are for the controller at {recorded}, "
        + "but CONTROLLER_URL is {address}",
    }
  }

  file.unconfirmed
}

pub fn save(folder: Path, address: Text, entries: [Entry]) {
  text = json.encode(JournalFile { controller: address, unconfirmed: copy entries })
  io.save("{folder}/journal.json", text + "\n") catch e { fail Unusable { reason: "{e}" } }
}

// Keeps other runs out of this folder until the result is dropped.
pub fn lock(folder: Path) -> io.Lock {
  io.lock("{folder}/", 0s) catch e {
    fail Unusable { reason: if e.reason is :busy { "another run is using it" } else { "{e}" } }
  }
}
