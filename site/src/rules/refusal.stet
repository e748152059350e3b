// Why a change wasn't made, in the words that the person is told.

// A record is `gone` if another tab has deleted it, and a form is `outdated` if one has edited it.
pub type Refusal =
  | blank_name
  | blank_dimension
  | name_taken(Text)
  | bad_line(number: Int, reason: Text)
  | gone
  | outdated
  | outdated_input(test: Text)
  | outdated_limit
  | unwarned_loss
  | unwarned_joint_loss
  | out_of_ids

const out_of_date = "Another tab has changed this since you opened it. Cancel, and open it again."

Refusal is Shown {
  fn text(self) -> Text {
    match self {
      :blank_name => "Give it a name."
      :blank_dimension => "Give each size a name, or remove it."
      :name_taken(name) => "The name “{name}” is already taken."
      :bad_line(number, reason) => "Line {number}: {reason}"
      :gone => "That has been deleted, perhaps in another tab."
      :outdated => out_of_date
      :outdated_input(test) => "{test} has a new input or size. {out_of_date}"
      :outdated_limit => "The time limit is new. {out_of_date}"
      :unwarned_loss => "The results have changed meanwhile, so the test wasn't deleted."
      :unwarned_joint_loss => "The results have changed meanwhile, so no test was deleted."
      :out_of_ids => "This problem has run out of ids, so nothing can be added to it."
    }
  }
}
