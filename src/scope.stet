// The territories that a credit or a condition applies to.

// Names a territory, as in "FR" or "CA-QC". It has one case, so that none has two spellings.
pub type Code = Text where is_code(it), "must be 1 to 16 capital letters, digits or hyphens"

fn is_code(text: Str) -> Bool {
  1 <= text.size <= 16 and text.bytes.all(byte => byte is 'A'..='Z' | '0'..='9' | '-')
}

// A scope is a `Codes?`, where none means every territory, including any that's added later.
pub type Codes = List<Code> where 1 <= it.size <= 250, "must list 1 to 250 territories"

pub spec fn applies(scope: Codes?, code: Str) -> Bool {
  if scope is some(listed) {
    any each in listed { each == code }
  } else {
    true
  }
}

pub fn includes(scope: Codes?, code: Str) -> Bool {
  claim result == applies(scope, code)

  codes = scope else return true
  codes.any(listed => listed == code)
}

pub fn overlap(a: Codes?, b: Codes?) -> Bool {
  codes = a else return true
  codes.any(code => includes(b, code))
}

// The territories that a scope has given up, of which there's at least one.
pub type Loss { was: Set<Text>?, now: Set<Text> }

// Returns none if `now` has all that `was` had. To go from every territory to a list is always a
// loss, even if the list has all of today's, since it leaves out any that's added later.
pub fn loss(was: Codes?, now: Codes?) -> Loss? {
  claim every code: Text {
    (applies(was, code) and not applies(now, code)) == (result is some(lost) and lost.has(code))
  }

  kept = set_of(try now)
  codes = was else return Loss { was: none, now: kept }
  if codes.all(code => kept.has(code)) { return none }
  Loss { was: set_of(codes), now: kept }
}

fn set_of(codes: Codes) -> Set<Text> {
  claim every code: Text { result.has(code) == applies(codes, code) }

  var set = Set<Text>()
  for code in codes { set.add(code) }
  set
}

pub fn Loss.has(self, code: Str) -> Bool { (@was?.has(code) else true) and not @now.has(code) }

pub fn Loss.touches(self, scope: Codes?) -> Bool {
  claim every code: Text {
    if applies(scope, code) and @has(code) { result }
  }

  codes = scope else return true
  codes.any(code => @has(code))
}
