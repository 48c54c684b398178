// Who may do what. Everyone with an account works in the same lab, so only their role matters.
import server/http
import server/verbs
import ./roles { Role }

// A type can only name a plain number, so this repeats a rank in roles.stet.
const technician_rank = 1
expect technician_rank == Role.technician.rank

// A handler that takes one of these refuses every lower role with 403.
pub type Technician = verbs.HasRole<Text, technician_rank>
pub type Admin = http.Staff<Text>
