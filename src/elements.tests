// Reads as much XML as the program writes, and stops a test if it isn't well formed.

pub data Element { name: Text, attributes: List<(Text, Text)> = [], children: List<Element> = [] }

pub fn parse(svg: Str) -> Element {
  var open: List<Element> = [Element { name: "document" }]
  for piece in svg.split('<').list()[1..] {
    (tag, some(_)) = piece.cut('>') else panic("a tag doesn't end")
    if not tag.starts_with("/") { open.push(read_tag(tag.trim_suffix("/"))) }
    if tag.starts_with("/") or tag.ends_with("/") {
      closed = open.remove(open.size - 1)
      expect tag.ends_with("/") or tag == "/{closed.name}"
      open[open.size - 1].children.push(closed)
    }
  }

  expect open.size == 1 and open[0].children.size == 1
  open[0].children.remove(0)
}

fn read_tag(tag: Str) -> Element {
  name = tag.cut(' ').0
  pieces = tag[name.size..].split('"').list()
  expect pieces.size % 2 == 1 and pieces[pieces.size - 1] == ""

  var element = Element { name }
  for at in 0..pieces.size - 1 by 2 {
    key = pieces[at].strip_prefix(" ")?.strip_suffix("=") else panic("a bad attribute")
    expect element.get(key) is none
    element.attributes.push((key, pieces[at + 1]))
  }

  element
}

pub fn Element.get(self, key: Str) -> Text? { @attributes.first_where(pair => pair.0 == key)?.1 }

pub fn Element.text(self, key: Str) -> Text { @get(key) else panic("an attribute is missing") }

pub fn Element.number(self, key: Str) -> Int { @text(key).to_int() else panic("a bad number") }

pub fn Element.ms(self, key: Str) -> Int {
  @text(key).strip_suffix("ms")?.to_int() else panic("a bad time")
}

// The one child that passes the test.
pub fn Element.child(self, is_wanted: fn(Element) -> Bool) -> read Element {
  expect @children.count(is_wanted) == 1
  @children.first_where(is_wanted) else panic("an element is missing")
}
