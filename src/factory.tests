fn style_json(name: Str, panels: [(Str, Str)]) -> Text {
  items = panels.map(((panel, machine)) => {
    json.object().put("name", panel).put("machine", machine).put("file", "a.k").finish()
  })

  "\{\"name\": {json.quote(name)}, \"panels\": [{items.join(", ")}]}"
}

fn complaint(styles: [Text]) -> Text? {
  _ = parse_styles("\{\"styles\": [{styles.join(", ")}]}") catch e { return e.message }
  none
}

test "styles may use the same names for their panels" {
  styles = [style_json("aran", [("front", "m1")]), style_json("polo", [("front", "m2")])]
  expect complaint(styles) is none
}

test "a machine knits one panel of one style" {
  expect complaint([style_json("aran", [("front", "m1"), ("back", "m1")])])
    == "factory.json: machine m1 is listed twice"
  expect complaint([style_json("aran", [("front", "m1")]), style_json("polo", [("back", "m1")])])
    == "factory.json: machine m1 is listed twice"
}

test "styles and panels aren't repeated" {
  expect complaint([style_json("aran", [("front", "m1"), ("front", "m2")])])
    == "factory.json: panel front is listed twice"
  expect complaint([style_json("aran", [("front", "m1")]), style_json("aran", [("back", "m2")])])
    == "factory.json: style aran is listed twice"
}

test "a name that couldn't be a folder, or a word of a log, is refused" {
  name = each("", ".", "..", ".hidden", "a/b", "a b", "a\nb")
  expect complaint([style_json(name, [("front", "m1")])]) is not none
  expect complaint([style_json("aran", [("front", name)])]) is not none
}

expect complaint([style_json("aran", [])]) is some(why) and why.contains("at least one panel")
