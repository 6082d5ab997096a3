import ./layout { header_size, max_page_size, min_page_size }
import ./node { PageNumber }

// Why a call was refused. A call that's refused has changed nothing.
pub type Problem =
  | out_of_range         // The position, or part of the range, isn't in the vector.
  | wrong_record_size    // The bytes aren't one record, or a whole number of them.
  | bad_layout           // The page size is out of range, or a record wouldn't fit in a page.
  | too_large            // A count would pass 2^56.
  | commit_pending       // No edit can be made between `commit` and `confirm`.
  | second_call          // An operation has already finished inside this `run`.
  | wrong_root           // This isn't the root of a commit that's waiting to be confirmed.
  | damaged(PageNumber)  // What was supplied for this page isn't what was committed there.

pub Problem is Shown {
  fn text(self) -> Text {
    match self {
      :out_of_range => "the position is outside the vector"
      :wrong_record_size => "the bytes don't match the vector's record size"
      :bad_layout => "a page takes from {min_page_size} to {max_page_size} bytes, of which all but {header_size} can hold a record"
      :too_large => "the vector can't grow any further"
      :commit_pending => "the last commit hasn't been confirmed"
      :second_call => "an operation has already finished in this run"
      :wrong_root => "no commit with that root is waiting to be confirmed"
      :damaged(number) => "page {number} is damaged, or belongs to another commit"
    }
  }
}

// Stops an operation that can't go on without these pages. Callers see it as `:needs`.
pub data Missing { pages: List<PageNumber> }
