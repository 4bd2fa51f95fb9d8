import ./built { shift_of }
import ./design { design_of }
import ./growing_helpers { grown }
import ./helpers { small_setup }
import ./shifts { with_care }

test "a code gives back the design, whatever it's called" (name: Text, seed: u8) {
  design = Design { name, setup: grown(seed, tries: 20) }
  expect design_in(code_of(design)) == design
}

test "a code that's cut short anywhere, or has any one character changed, isn't read" {
  code = code_of(Design { ..design_of(with_care), name: `Zoë's <b>#1 & "only"` })
  for at in 0..code.size {
    expect design_in(code[..at]) is none
    other = if code[at] == 'A' { "B" } else { "A" }
    expect design_in("{code[..at]}{other}{code[at + 1..]}") is none
  }
}

fn forged(text: Str) -> Text {
  var bytes = List<u8>()
  bytes.put_be32(crc.crc32(0, text))
  codec.base64_url(concat([bytes, text]))
}

// Links that have been sent have to go on working, so this text mustn't change.
const line = `{"name":"Line","setup":{"floor":{"marks":"I>S>A`
  + " ".repeat(155)
  + `"},"label_counts":[2,0,0,0,0,0],"fragile_count":0,"seconds_between_boxes":5,"stays":[`
  + `{"arrives":0,"leaves":100},{"arrives":0,"leaves":100},{"arrives":0,"leaves":100}]}}`

expect design_in(forged(line)) == Design { name: "Line", setup: small_setup("I>S>A") }

test "a code that's been made by hand isn't read if the builder couldn't have made its depot" {
  (was, now) = each(
    ("I>S>A", "I>SAA"),
    ("I>S>A", "I>S>Z"),
    ("I>S>A", "I>S>>A"),
    ("[2,0,0,0,0,0]", "[2,0]"),
    ("[2,0,0,0,0,0]", "[3,-1,0,0,0,0]"),
    ("[2,0,0,0,0,0]", "[9007199254740993,0,0,0,0,0]"),
    (`"fragile_count":0`, `"fragile_count":-1`),
    (`boxes":5`, `boxes":2`),
    (`boxes":5`, `boxes":21`),
    (`"leaves":100}]`, `"leaves":601}]`),
    (`,{"arrives":0,"leaves":100}]`, "]"),
  )
  expect design_in(forged(line.replace(was, now))) is none
}

test "no marks in a link make the check panic" (changes: List<(u8, u8)>) {
  marks = " I^>v<neswDLRS12ABC"
  var floor = List.filled(160, u8(' '))
  for (place, mark) in changes {
    floor[place / 4 % 4 * 16 + place % 4] = marks[Int(mark) % marks.size]
  }

  text = line.replace("I>S>A".pad_end(160), floor.utf8_lossy())
  if design_in(forged(text)) is some(design) { _ = shift_of(design) }
}
