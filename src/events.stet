// What nodes tell the person who's watching them.
import ./answer { Answer, Term }
import ./records { RegionId }

pub type Event = answered(RegionId, Answer) | lookup_failed(RegionId, Term, LookupFailure)

pub table LookupFailure | message: Str {
  no_answer             | "the index didn't answer"
  crashed               | "the region crashed"
}
