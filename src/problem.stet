import ./node { PageNumber }

// Why a call was refused. A call that's refused has changed nothing.
pub type Problem =
  | out_of_range         // The position, or part of the range, isn't in the vector.
  | damaged(PageNumber)  // What was supplied for this page isn't what was committed there.

pub Problem is Shown {
  fn text(self) -> Text {
    match self {
      :out_of_range => "the position is outside the vector"
      :damaged(number) => "page {number} is damaged, or belongs to another commit"
    }
  }
}

// Stops an operation that can't go on without these pages. Callers see it as `:needs`.
pub data Missing { pages: List<PageNumber> }
