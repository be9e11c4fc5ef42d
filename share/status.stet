// Where a claim stands, as the screens put it. `tone` is the class that colors its badge.
pub table Status | label: Str          | tone: Literal {
  to_decide      | "Awaiting decision" | "primary"
  returned       | "Returned"          | "danger"
  needs_day      | "Needs a day"       | "warning"
  booked         | "Booked"            | "success"
  to_confirm     | "Was it taken?"     | "warning"
  taken          | "Taken"             | ""
  withdrawn      | "Withdrawn"         | ""
  rejected       | "Rejected"          | ""
  reversed       | "Reversed"          | ""
}

// A void claim has ended for good with nothing owed, so it has no chain to draw.
pub fn Status.is_void(self) -> Bool { self is :withdrawn | :rejected | :reversed }
