// The producer's running order: which roles belong to which department, and in what order.
import json { Json }
import ./text_rules { Label, label_key }

pub data Department { heading: Label, roles: List<Label>, alphabetical: Bool = false }

// `others` heads the roles that no department lists.
pub data RunningOrder is Json {
  departments: List<Department>,
  others: Label = "Additional Credits",
}

// What a film starts with.
pub const no_departments = RunningOrder { departments: [] }

// A department is known by its position. The one past the end is that of the unlisted roles.
pub spec fn RunningOrder.department_of(self, role: Str) -> Int {
  @departments.find_where(department => department.lists(label_key(role))) else @departments.size
}

spec fn Department.lists(self, key: Str) -> Bool {
  any role in @roles { label_key(role) == key }
}

pub fn RunningOrder.heading_of(self, department: Int) -> Label {
  // The check and the arranger both call this, so only this claim would show a slip.
  claim result
    == if 0 <= department < @departments.size { @departments[department].heading } else { @others }

  @departments.get(department)?.heading else @others
}

pub fn RunningOrder.departments_of(self, roles: [Str]) -> List<Int> {
  claim result.size == roles.size
  claim every i in 0..roles.size { result[i] == @department_of(roles[i]) }

  by_key = @departments_by_key()
  var as_typed = Map<Text, Int>()  // since a key is slow to make, and most roles recur
  var found = List<Int>()
  for at, role in roles {
    invariant every typed, department in as_typed { department == @department_of(typed) }
    invariant found.size == at and every i in 0..at { found[i] == @department_of(roles[i]) }

    found.push(
      as_typed.get_or_insert_by(role, () => by_key.get(label_key(role)) else @departments.size)
    )
  }

  found
}

fn RunningOrder.departments_by_key(self) -> Map<Text, Int> {
  claim every key: Text {
    result.get(key) == @departments.find_where(it => it.lists(key))
  }

  var by_key = Map<Text, Int>()
  for at, department in @departments {
    // The map covers just the departments so far.
    invariant every key: Text {
      by_key.get(key) == @departments[..at].find_where(it => it.lists(key))
    }

    for role in department.roles { _ = by_key.get_or_insert(label_key(role), at) }
  }

  by_key
}
