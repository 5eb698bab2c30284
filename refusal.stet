// Why a call was refused. A bad id, reference or index is a failure and not a panic, since one
// session's bug shouldn't end all the others. But a negative count of fields, limit or idle time
// is a panic, and so is swapping a Turn with that of another Heaps.

pub type Refusal =
  | no_such_session
  | no_such_text
  | no_such_field
  | stale_reference
  | heap_full
  | too_many_sessions
  | too_many_texts
  | timed_out

Refusal is Shown {
  fn text(self) -> Text {
    match self {
      :no_such_session => "the session has ended"
      :no_such_text => "the text has been retired"
      :no_such_field => "the record has no field with that index"
      :stale_reference => "the reference comes from another turn"
      :heap_full => "a session's heap can't hold more than 512 MiB"
      :too_many_sessions => "all 2^32 - 1 places for sessions are in use"
      :too_many_texts => "all 2^32 places for texts are in use"
      :timed_out => "the session has timed out"
    }
  }
}
