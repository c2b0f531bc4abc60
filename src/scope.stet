// The territories that a credit or a condition applies to.

// Names a territory, as in "FR" or "CA-QC". It has one case, so that none has two spellings.
pub type Code = Text where is_code(it), "must be 1 to 16 capital letters, digits or hyphens"

fn is_code(text: Str) -> Bool {
  1 <= text.size <= 16 and text.bytes.all(byte => byte is 'A'..='Z' | '0'..='9' | '-')
}

// A scope is a `Codes?`, where none means every territory, including any that's added later.
pub type Codes = List<Code> where 1 <= it.size <= 250, "must list 1 to 250 territories"

pub fn includes(scope: Codes?, code: Str) -> Bool {
  codes = scope else return true
  codes.any(listed => listed == code)
}

pub fn overlap(a: Codes?, b: Codes?) -> Bool {
  codes = a else return true
  codes.any(code => includes(b, code))
}
