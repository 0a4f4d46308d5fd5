// The saved editions, which all connections share.
import server/saved_state
import server/store
import ./editions { Edition }
import ./names { Name }
import ./refusals { Refusal }

const max_editions = 1_000

pub type State {
  pub readonly editions: store.Table<Name, Edition> = store.Table(max_rows: max_editions),
}

pub State is store.Tables

pub State is saved_state.Stored {
  // An edition's rules are claims on its own types, and no rule spans two editions.
  fn rules(_before: State, _after: State, edit _tx: saved_state.Tx) {}
}

pub const database = saved_state.Database<State>.new()

pub fn State.new() -> State { State {} }

pub fn State.edition(self, name: Name) -> Edition {
  @editions.get(name) else fail Refusal.no_such_edition(name)
}

// This copies the row out and back, since a proof can't follow one that's edited in place.
pub fn State.change<T>(edit self, name: Name, change: fn(edit Edition) -> T fails Refusal) -> T {
  var edition = @edition(name)
  answer = change(edit edition)
  @editions.put(name, edition)
  answer
}

pub fn State.add(edit self, name: Name, take edition: Edition) {
  if @editions.has(name) { fail Refusal.edition_exists(name) }
  if @editions.size() >= max_editions { fail Refusal.over_quota(max_editions, "editions") }
  @editions.insert(name, edition)
}

pub fn State.delete(edit self, name: Name) {
  if not @editions.has(name) { fail Refusal.no_such_edition(name) }
  @editions.remove(name)
}
