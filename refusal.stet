// Why a call was refused. Mistakes are failures and not panics, since one session's bug shouldn't
// end all the others.

pub type Refusal = no_such_text | too_many_texts

Refusal is Shown {
  fn text(self) -> Text {
    match self {
      :no_such_text => "the text has been retired"
      :too_many_texts => "all 2^32 places for texts are in use"
    }
  }
}
