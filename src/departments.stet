// The producer's running order: which roles belong to which department, and in what order.
import json { Json }
import ./brief { Label }

pub data Department { heading: Label, roles: List<Label> }

// `others` heads the roles that no department lists.
pub data RunningOrder is Json {
  departments: List<Department>,
  others: Label = "Additional Credits",
}

// What a film starts with.
pub const no_departments = RunningOrder { departments: [] }
