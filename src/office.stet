// The register on disk. Each entry is one record of the journal. It holds the numbers and pages
// that were given out, so reading it never works them out afresh.
import io
import json
import ./book { DeedId }
import ./journal { Journal, Turn, Unreadable }
import ./register { Entry, Register, has_deed }

// The write failed, and it isn't known whether the entry was committed.
pub data Unconfirmed { cause: io.Error }

pub type Office { journal: Journal, pub readonly register: Register }

pub fn open(folder: Path) -> Office {
  var journal = Journal.new(folder), register = Register.new()
  journal.read(record => replay(edit register, record))
  Office { journal, register }
}

// Shows `decide` the latest register, and saves the entry that it returns, while other runs wait.
// Unless the failure is `decide`'s own, don't use the office after one.
pub inline fn Office.change<E>(edit self, decide: fn(Register) -> Entry? fails E) {
  turn = @take_turn()
  entry = decide(@register) else return

  // This comes first so that the journal never gets an entry that the next run would refuse.
  enter(edit @register, entry)
  @journal.append(turn, json.encode(entry)) catch cause { fail Unconfirmed { cause } }
}

fn Office.take_turn(edit self) -> Turn {
  claim @register.has_deeds_of(old @register)

  @journal.take_turn(record => replay(edit @register, record))
}

fn enter(edit register: Register, entry: Entry) {
  // The panic is never reached.
  proved require register.accepts(entry)
  claim every id: DeedId {
    if (old register).deed(id) is not none or (entry is :commit(new) and has_deed(new.deeds, id)) {
      register.deed(id) is not none
    }
  }

  register.apply(entry) catch misfit { panic("a new entry {misfit.message}") }
}

fn replay(edit register: Register, record: [u8]) {
  claim register.has_deeds_of(old register)

  // No entry is passed over.
  claim if succeeds { Register.apply returned _ }

  entry = json.decode_saved<Entry>(record) catch e {
    fail Unreadable.damaged("an entry can't be read: {e}")
  }

  register.apply(entry) catch misfit { fail Unreadable.damaged("an entry {misfit.message}") }
}
