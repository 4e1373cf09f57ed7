import scan { Position }

pub type ProblemKind =
  // The text isn't a description of a bottle.
  | bad_description
  // A setting names no dimension, is repeated, or is outside its dimension's range.
  | bad_setting
  // The dimensions are in range, but give a solid that can't exist or can't be measured.
  | bad_shape
  // An amount or a budget is out of range.
  | bad_request

// `position` is in the description, if one place there is at fault.
pub data Problem { kind: ProblemKind, message: Text, position: Position? = none }

Problem is Shown {
  fn text(self) -> Text {
    at = @position else return @message
    "line {at.line}, column {at.column}: {@message}"
  }
}
