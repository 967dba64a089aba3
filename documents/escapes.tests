test escape {
  "<id 1>"               => "<!id 1>"
  "<!id 1>"              => "<!!id 1>"
  "/a/<time 20>/<id 07>" => "/a/<!time 20>/<!id 07>"
  "<<id 1>>"             => "<<!id 1>>"
}

test "text that can't pass for a placeholder stays" {
  text = each("", "<", "<b>1 < 2</b>", "/users/<id>", "<id >", "<id 1", "<id x>", "<ID 1>", "<!-->")
  expect escape(text) == text
}

fn shown(text: Str) -> Text { fill_in(text, (kind, digits) => "[{kind.name}={digits}]") }

expect shown("<<id 1>/<!id 2>/<time 30>!<!b>") == "<[id=1]/<id 2>/[time=30]!<!b>"

// Every text of up to five of these parts.
fn small_texts() -> List<Text> {
  var texts: List<Text> = [""]
  for _ in 0..5 {
    texts = [""] + texts.flat_map(text => ["<", "!", "id", "time", " 1", ">"].map(it => text + it))
  }

  texts
}

test "escaped text reads back, and so does a placeholder anywhere in it" {
  for text in small_texts() {
    expect shown(escape(text)) == text
    for at in 0..=text.size {
      expect shown("{escape(text[..at])}<id 7>{escape(text[at..])}")
        == "{text[..at]}[id=7]{text[at..]}"
    }
  }
}

test escape_whole {
  :lone_name, "<id>"       => "<!id>"
  :lone_name, "<!time>"    => "<!!time>"
  :lone_name, "<id> "      => "<id> "
  :lone_name, "id"         => "id"
  :lone_name, "<ignored>"  => "<ignored>"
  :string, "<ignored>"     => "<!ignored>"
  :string, "<!ignored>"    => "<!!ignored>"
  :string, "was <ignored>" => "was <ignored>"
  :string, "<ignored>."    => "<ignored>."
  :string, "<Ignored>"     => "<Ignored>"
  :string, "<id>"          => "<id>"
}

test unescape_whole {
  :string, "<!ignored>"  => "<ignored>"
  :string, "<!!ignored>" => "<!ignored>"
  :string, "<!ignored>." => none
}

expect kind_named("<id>") == :id and kind_named("<time>") == :time
expect Kind.all.all(kind => kind_named(kind.member_name()) == kind)

test "an escaped name reads back, and isn't a placeholder's" {
  for name in small_texts() {
    escaped = escape_whole(:lone_name, name)
    expect (unescape_whole(:lone_name, escaped) else escaped) == name
      and kind_named(escaped) is none
  }
}
