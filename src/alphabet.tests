fn is_in_order(names: [Str]) -> Bool {
  keys = names.map(name => sort_key(name, none))
  keys.is_sorted() and Set.of(keys).size == keys.size
}

test "names sort by their last word, and then by the whole name" {
  expect is_in_order(["Zed Abe", "Cher", "Jo de la Cruz", "Al Li", "Bo Li", "Al Lin"])
  expect is_in_order(["Ana Émond", "Bo eng", "Cy ENO", "Di Łoś", "Ed Lu", "Flo Øst", "Gus Ott"])
  expect is_in_order(["Юрий Ёлкин", "Анна Жук", "रवि कमल", "अमित कुमार", "李明"])
}

test "case, accents, spaces and invisible characters make no difference" {
  typed = each(
    "ZOË IŞIK",
    "Zoe\u{308} Işık",
    "Zoe İşik",
    " zoe\u{a0} isik\u{3000}",
    "Zoe I\u{ad}sik \u{200b}",
    "Zoe Isik \u{301}",
  )

  expect sort_key(typed, none) == ("isik", "zoe isik")
  expect sort_key("Nguyễn Đức Weiß", none) == sort_key("NGUYEN DUC WEISS", none)
}

test "a surname that's given counts whole, in place of the last word" {
  expect sort_key("Gael García Bernal", "García  Bernal") == ("garcia bernal", "gael garcia bernal")
}

test "a stored name that can't be seen sorts first" { expect sort_key("\u{301}", none) == ("", "") }
