// What the browser keeps between visits.
import json { Json }
import storage
import ./rules/game { Game, Kept }
import ./rules/night { Burst }
import ./rules/orchard { Kind }
import ./rules/records { Records }

live slot = storage.slot("records", Records {})
pub live records = @slot.value

pub fn add_record(won: Game) { @slot.change(it => it.add(won)) }

// Each tree's night has a key of its own, so that one that's spoiled costs no other.
fn night_key(kind: Kind) -> Text { "night/{kind.name}" }

// What storage held for each tree when this tab last read or saved its night.
var seen = Map.of(Kind.all, kind => (kind, stored_night(kind)))

// The nights that storage had no room for. Each went on from the one in `seen`.
var unsaved = Map<Kind, Kept>()

// An unhinted night is saved as its plain log, as all were before there were hints. The mark goes
// in the same text as the log, so that full storage can't save one without the other.
data HintedLog { hinted: List<Burst> }
HintedLog is Json { is_saved = true }

// This is empty if nothing is kept, or if it can't be read.
fn stored_night(kind: Kind) -> Kept {
  text = Storage.get(:local, night_key(kind)) else return Kept {}
  if json.try_decode<HintedLog>(text) is some(it) {
    return Kept { log: it.hinted, is_hinted: true }
  }

  Kept { log: json.try_decode<List<Burst>>(text) else [] }
}

pub fn is_changed_elsewhere(kind: Kind) -> Bool { stored_night(kind) != @seen[kind] }

// Another tab's change comes before a night that this one couldn't save.
pub fn take_in_changes(kind: Kind) {
  if not is_changed_elsewhere(kind) { return }
  @seen[kind] = stored_night(kind)
  _ = @unsaved.swap_remove(kind)
}

pub fn night(kind: Kind) -> Kept { @unsaved.get(kind) else @seen[kind] }

pub fn keep_night(kind: Kind, kept: Kept) {
  // Nothing is saved over another tab's change.
  claim before Storage.set(_, _, _) { last is_changed_elsewhere(kind) returned false }

  if is_changed_elsewhere(kind) { return }
  text = if kept.is_hinted {
    json.encode(HintedLog { hinted: kept.log })
  } else {
    json.encode(kept.log)
  }

  is_saved = Storage.set(:local, night_key(kind), if kept == Kept {} { none } else { text })
  if is_saved {
    @seen[kind] = kept
    _ = @unsaved.swap_remove(kind)
  } else {
    @unsaved[kind] = kept
  }
}

const tree_key = "tree"

// Each tab has a tree of its own, and a new tab takes the one that was last played in any.
pub fn open_tree() -> Kind {
  name = Storage.get(:tab, tree_key) else Storage.get(:local, tree_key) else ""
  _ = Storage.set(:tab, tree_key, name)
  Kind.from_name(name) else @records.first_unglazed()
}

// With none, the page will open on the first tree that's left to glaze.
pub fn keep_tree(kind: Kind?) {
  name = kind?.name else ""
  _ = Storage.set(:tab, tree_key, name)
  _ = Storage.set(:local, tree_key, name)
}
