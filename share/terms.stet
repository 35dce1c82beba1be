// The choices that forms offer, with the words that people see for them.

// What the charity has to do with an organization.
pub table Dealing | label: Str {
  supplier        | "Supplier"
  funder          | "Funder"
  grantee         | "Grant recipient"
  partner         | "Partner"
  other           | "Other"
}

pub table Position     | label: Str                   | has_seat: Bool | is_secretary: Bool {
  member               | "Board member"               | true           | false
  secretary            | "Secretary"                  | false          | true
  secretary_and_member | "Secretary and board member" | true           | true
}
