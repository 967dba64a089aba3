const a = "3f2b8c1e-9a4d-4e7b-8c21-5d6f7a8b9c0d"

fn marked(text: Str) -> Text { replace_each(text, _ => "#") }

test marked {
  ""                         => ""
  a                          => "#"
  a.upper_ascii()            => "#"
  "{a}.pdf"                  => "#.pdf"
  "user_{a},{a}"             => "user_#,#"
  "{a}-{a}"                  => "#-#"
  "é{a}é"                    => "é#é"
  "12345678-1234-1234-1-{a}" => "12345678-1234-1234-1-#"
}

test "a UUID that a letter or a digit touches is ordinary text" {
  text = each("x{a}", "Z{a}", "0{a}", "{a}0", "{a}g", "{a}{a}")
  expect marked(text) == text
}

test "one wrong or missing character spoils a UUID" {
  at = each(0..a.size)
  wrong = each("", "g", "G", "/", ":", "é", if a[at] == '-' { "0" } else { "-" })
  text = "{a[..at]}{wrong}{a[at + 1..]}"
  expect marked(text) == text and not is_uuid(text)
}

expect is_uuid(a) and not is_uuid("{a} ")
expect lowered("/A/{a.upper_ascii()}") == "/A/{a}"
