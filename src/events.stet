// What nodes tell the person who's watching them.
import ./answer { Answer, Term }
import ./audit { Audit }
import ./history { History }
import ./index { Repair, Update }
import ./messages { NodeId }
import ./records { Field, Record, RegionId, ShowVersion, Version }

pub type Event =
  | saved(ShowVersion)
  | crashed(NodeId)
  | refused(NodeId)  // The node was down when it was given a command.
  | answered(RegionId, Answer)
  | lookup_failed(RegionId, Term, LookupFailure)
  | cleared(Field, Update, Cause)
  | cleanup_ignored(Field, Update, kept: Version)
  | swept(Field, List<Repair>)
  | caught_up(Field, ShowVersion, List<Repair>)
  | audited(Audit)
  | backlog(List<Owed>)

// The records that one region owes one index.
pub data Owed { region: RegionId, field: Field, records: List<Record> }

// Says whether each record that a lookup judged a hit by was really saved.
pub spec fn Event.is_true_to(self, history: History) -> Bool {
  if self is :answered(_, answer) {
    (every record in answer.shows { history.has(record) })
      and every record in answer.strays { history.has(record) }
  } else {
    true
  }
}

// Why a region sent an update. Its write is lost once another region's replaces it, and it can't
// always tell whether that was a concurrent edit or a later one.
pub type Cause = new_edit | lost_write | lookup

pub table LookupFailure | message: Str {
  no_answer             | "the index didn't answer"
  crashed               | "the region crashed"
}
