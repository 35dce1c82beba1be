// The choices that forms offer, with the words that people see for them.

// What the charity has to do with an organization.
pub table Dealing | label: Str {
  supplier        | "Supplier"
  funder          | "Funder"
  grantee         | "Grant recipient"
  partner         | "Partner"
  other           | "Other"
}

pub table Position     | label: Str                   | has_seat: Bool | is_secretary: Bool {
  member               | "Board member"               | true           | false
  secretary            | "Secretary"                  | false          | true
  secretary_and_member | "Secretary and board member" | true           | true
}

pub table TieKind | label: Str        | example: Str {
  job             | "Job"             | "I work or consult for them, or did lately"
  relative        | "Relative"        | "A relative or partner works there, runs it or owns it"
  office          | "Board seat"      | "I'm a trustee, director or officer there"
  money           | "Financial stake" | "I have shares or a loan, or have had gifts or fees"
  other           | "Other tie"       | "Something else, such as a close friendship"
}

pub const unknown_zone = "There's no such time zone. Choose one such as Europe/London."
