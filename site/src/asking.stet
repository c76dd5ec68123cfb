// A question that comes before a decision.
import calls { Seen }
import widgets/dialog

// A yes counts for `shown` as it was when the question was asked. `calls.deciding_on` would also
// refuse it for a change from before then, which the question has already taken in.
pub helper about<T: Owned + Copy + Equal>(shown: T) {
  var asked: Seen<T>? = none
  var changed_to: T? = none

  // The server would miss a change that has since been undone.
  task notice_change {
    restart on shown

    if @asked is some(asked) and asked.value != shown { @changed_to = some(shown) }
  }

  // Gives what to pass to the mutation, or none for a no.
  pub fn confirm(title: Str, detail: Str = "", accept: Str, is_destructive: Bool) -> Seen<T>? {
    // allow(unchecked-edit): The person is about to be asked about just this value.
    seen = Seen.of(shown)
    (@asked, @changed_to) = (seen, none)
    is_yes =
      await dialog.confirm(title, detail: detail, accept: accept, is_destructive: is_destructive)
    if not is_yes { return none }
    if @changed_to is some(later) { seen.check_unchanged(later, message: refusal) }
    seen
  }
}

const refusal =
  "That wasn't saved, because this has changed since you opened it. Please check it and try again."
