// What can be written before a note.
import ./bar { Words }
import ./notation

pub type Dynamic = ppp | pp | p | mp | mf | f | ff | fff
pub type Technique = arco | pizz

pub table Hairpin | sign: Str {
  crescendo       | "<"
  diminuendo      | ">"
}

// These are just what's written on one note, whatever is in force there.
pub data Markings {
  dynamic: Dynamic? = none,
  hairpin: Hairpin? = none,
  technique: Technique? = none,
  words: Words? = none,
}

pub fn Markings.is_empty(self) -> Bool { self == Markings {} }

// Returns those of a kind that `was` doesn't have.
pub fn Markings.gained_since(self, was: Markings) -> Markings {
  Markings {
    dynamic: if was.dynamic is none { @dynamic } else { none },
    hairpin: if was.hairpin is none { @hairpin } else { none },
    technique: if was.technique is none { @technique } else { none },
    words: if was.words is none { @words } else { none },
  }
}

// None is lost or changed, and no words are added.
pub spec fn Markings.only_adds_to(self, was: Markings) -> Bool {
  (was.dynamic is none or @dynamic == was.dynamic)
    and (was.hairpin is none or @hairpin == was.hairpin)
    and (was.technique is none or @technique == was.technique)
    and @words == was.words
}

// Each marking has a space after it.
pub fn Markings.prefix(self) -> Text {
  claim result == notation.of_markings(self)

  var text = ""
  if @dynamic is some(dynamic) { text.add("{dynamic.name} ") }
  if @hairpin is some(hairpin) { text.add("{hairpin.sign} ") }
  if @technique is some(technique) { text.add("{technique.name} ") }
  if @words is some(words) { text.add("\"{words}\" ") }
  text
}
