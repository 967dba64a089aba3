test escape {
  "<id 1>"               => "<!id 1>"
  "<!id 1>"              => "<!!id 1>"
  "/a/<time 20>/<id 07>" => "/a/<!time 20>/<!id 07>"
  "<<id 1>>"             => "<<!id 1>>"
}

test "text that can't pass for a placeholder stays" {
  text = each("", "<", "<b>1 < 2</b>", "/users/<id>", "<id >", "<id 1", "<id x>", "<ID 1>", "<!-->")
  expect escape(text) == text
}

fn shown(text: Str) -> Text { fill_in(text, (kind, digits) => "[{kind.name}={digits}]") }

expect shown("<<id 1>/<!id 2>/<time 30>!<!b>") == "<[id=1]/<id 2>/[time=30]!<!b>"

// Every text of up to five of these parts.
fn small_texts() -> List<Text> {
  var texts: List<Text> = [""]
  for _ in 0..5 {
    texts = [""] + texts.flat_map(text => ["<", "!", "id", "time", " 1", ">"].map(it => text + it))
  }

  texts
}

test "escaped text reads back, and so does a placeholder anywhere in it" {
  for text in small_texts() {
    expect shown(escape(text)) == text
    for at in 0..=text.size {
      expect shown("{escape(text[..at])}<id 7>{escape(text[at..])}")
        == "{text[..at]}[id=7]{text[at..]}"
    }
  }
}

test escape_name {
  "<id>"    => "<!id>"
  "<!time>" => "<!!time>"
  "<id> "   => "<id> "
  "id"      => "id"
}

expect kind_named("<id>") == :id and kind_named("<time>") == :time

test "an escaped name reads back, and isn't a placeholder's" {
  for name in small_texts() {
    expect unescape_name(escape_name(name)) == name and kind_named(escape_name(name)) is none
  }
}

test escape_ignored {
  "<ignored>"     => "<!ignored>"
  "<!ignored>"    => "<!!ignored>"
  "was <ignored>" => "was <ignored>"
  "<ignored>."    => "<ignored>."
  "<Ignored>"     => "<Ignored>"
}

test unescape_ignored {
  "<!ignored>"  => "<ignored>"
  "<!!ignored>" => "<!ignored>"
  "<!ignored>." => "<!ignored>."
}
