// Keeps the registry in a JSON file.
import io
import json { Json }
import settings
import system
import unicode
import ./matching/frame_number { FrameNumber }
import ./matching/spelling { is_normalizing_stable, normal_form }
import ./registry/case_reference { CaseReference }
import ./registry/description { Description }
import ./registry/registry { Entry, Registry }

data SavedEntry { number: Text, reference: Text, description: Text? = none }
data SavedRegistry { entries: List<SavedEntry> }

SavedRegistry is Json { is_saved = true }

// Damage carries no details, since the parser's message could quote a registered number.
pub type Unusable = missing | damaged

fn folder() -> Path { settings.path("FRAMECHECK_DATA") else "data" }

pub fn file() -> Path { "{folder()}/registry.json" }

// A missing registry is a failure, since an empty one would clear every stolen bicycle.
pub fn load() -> Registry fails Unusable | io.Error | settings.Invalid {
  claim if succeeds {
    any io.read(_, _) returned contents { identical(result, decode(contents)) }
  }

  // Once the file has been read, a failure can only say that it's damaged, and so can't quote it.
  claim if io.read returned _ { succeeds or fails Unusable.damaged }
  claim never uses files except [io.read]
  claim io.read.calls.size <= 1

  decode(io.read(file()) catch io.Error { reason: :missing, .. } { fail Unusable.missing })
}

// Changes take turns, and each is saved whole or not at all.
pub fn change<E>(apply: readonly fn(edit Registry) fails E) {
  // Without its folder, `update` would fail before it could report the file as missing.
  if not io.exists(file()) { fail Unusable.missing }
  io.update(file(), contents => {
    var registry = decode(contents else fail Unusable.missing)
    apply(edit registry)
    encode(registry)
  })
}

pub data Changed { registry: Registry, is_new: Bool }

// Like `change`, but starts a registry if there's none, and returns what it saved. That takes just
// one save, so that a crash can't leave an empty registry behind.
pub fn start_or_change<E>(apply: readonly fn(edit Registry) fails E) -> Changed {
  system.private_file_modes()
  io.make_folders(folder())
  var registry = Registry(), is_new = false
  io.update(file(), contents => {
    is_new = contents is none
    registry = if contents is some(saved) { decode(saved) } else { Registry() }
    apply(edit registry)
    encode(registry)
  })

  Changed { registry, is_new }
}

// Whether these are the same entries, in the same order.
spec fn is_saved_as(registry: Registry, saved: SavedRegistry) -> Bool {
  registry.entries.size == saved.entries.size and every at, entry in registry.entries {
    entry.number.chars() == normal_form(saved.entries[at].number)
      and Str(entry.reference) == unicode.trim(saved.entries[at].reference)
      and entry.description.map(text => Str(text))
        == saved.entries[at].description.map(text => unicode.trim(text))
  }
}

fn decode(contents: [u8]) -> Registry {
  // No entry is dropped or altered, however the JSON is laid out.
  claim every saved: SavedRegistry {
    if succeeds
        and json.means_as_saved(contents, saved)
        and contents.starts_with("\{")
        and is_utf8(contents) {
      is_saved_as(result, saved)
    }
  }

  // What's written for a registry is never called damaged.
  claim every saved: SavedRegistry {
    if json.spells(contents, saved) and any registry: Registry { is_saved_as(registry, saved) } {
      succeeds and is_saved_as(result, saved)
    }
  }

  saved = json.decode_saved<SavedRegistry>(contents) catch _ { fail Unusable.damaged }
  Registry(saved.entries.map(entry => {
    number = FrameNumber.read(entry.number) else fail Unusable.damaged
    reference = CaseReference.read(entry.reference) else fail Unusable.damaged
    written = entry.description else return Entry(number, reference)
    Entry(number, reference, Description.read(written) else fail Unusable.damaged)
  }))
}

fn encode(registry: Registry) -> List<u8> {
  claim if is_normalizing_stable() {
    any saved: SavedRegistry { json.spells(result, saved) and is_saved_as(registry, saved) }
  }

  entries = registry.entries.map(entry => {
    SavedEntry {
      number: entry.number.expose(),
      reference: "{entry.reference}",
      description: entry.description.map(text => "{text}"),
    }
  })

  json.encode(SavedRegistry { entries }).into_bytes()
}

// A saved registry loads as the same entries, in the same order.
pub proof fn loads_as_saved(registry: Registry) {
  require is_normalizing_stable()

  claim identical(decode(encode(registry)), registry)
}
