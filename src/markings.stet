// What can be written before a note.
import ./bar { Words }
import ./notation

pub type Dynamic = ppp | pp | p | mp | mf | f | ff | fff
pub type Technique = arco | pizz

pub table Hairpin | sign: Str {
  crescendo       | "<"
  diminuendo      | ">"
}

// These are just what's written on one note, whatever is in force there.
pub data Markings {
  dynamic: Dynamic? = none,
  hairpin: Hairpin? = none,
  technique: Technique? = none,
  words: Words? = none,
}

pub fn Markings.is_empty(self) -> Bool { self == Markings {} }

// Each marking has a space after it.
pub fn Markings.prefix(self) -> Text {
  claim result == notation.of_markings(self)

  var text = ""
  if @dynamic is some(dynamic) { text.add("{dynamic.name} ") }
  if @hairpin is some(hairpin) { text.add("{hairpin.sign} ") }
  if @technique is some(technique) { text.add("{technique.name} ") }
  if @words is some(words) { text.add("\"{words}\" ") }
  text
}
