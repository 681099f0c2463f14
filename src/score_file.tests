import bytes { Bytes }
import ./bar { Signature, Staff }
import ./drafts { Recipe }
import ./links { Slur, Tie }
import ./samples { lantern_text, score_of }
import ./score { Header }

test "a score reads back from its file" (recipe: Recipe) {
  expect reads_back(recipe.draft().score())
}

test "a file with a byte changed or its end missing is refused" (position: u16, new_byte: u8?) {
  var file = encode(score_of(lantern_text()))
  at = Int(position) % file.size
  if new_byte == file[at] { return }
  if new_byte is some(byte) { file[at] = byte } else { file.truncate(at) }
  if at < 4 { expect decode(file) fails :not_a_score } else { expect decode(file) fails :damaged }
}

// These have the fields of Bar and Score but none of their claims, as another program's might.
data LooseBar { number: u32, mark: Text?, cue: Text?, signature: Signature, staves: List<Staff> }
data LooseScore { header: Header, bars: List<LooseBar>, ties: List<Tie>, slurs: List<Slur> }
LooseScore is Bytes

fn forged(change: fn(edit LooseScore)) -> List<u8> {
  var loose = bytes.try_decode<LooseScore>(bytes.encode(score_of(lantern_text())))
    else panic("the two types have the same fields")
  change(edit loose)
  framed(bytes.encode(loose))
}

test "a file with a good checksum is refused if its music is wrong" {
  expect decode(forged((edit _loose) => {})) == score_of(lantern_text())
  expect decode(forged((edit loose) => loose.bars[0].signature.meter.beats = 5)) fails :invalid
  expect decode(forged((edit loose) => loose.bars[1].number = 1)) fails :invalid
  expect decode(forged((edit loose) => loose.ties[0].end.pitch = 1)) fails :invalid
  expect decode(forged((edit loose) => loose.slurs[0].end.bar = 99)) fails :invalid
  expect decode(forged((edit loose) => loose.header.players[0] = "horn")) fails :invalid
  expect decode(forged((edit loose) => loose.bars[0].staves[0].mute = "cup")) fails :invalid
  expect decode(forged((edit loose) => loose.bars[0].cue = "\u{1b}")) fails :invalid
}

// This was packed by the last version that had no markings, mutes or cues.
const old_lantern: [u8] = embed "../test/lantern-before-markings.pit"

test "a score that an earlier version saved still opens" {
  expect decode(old_lantern) == score_of(lantern_text())
}

test "a file is refused if a tie crosses a change between pizz and arco" {
  held = score_of(lantern_text()).ties[0].end.spot
  plucked = forged((edit loose) => {
    loose.bars[held.bar].staves[held.player].voices[held.voice][held.event].markings.technique =
      :pizz
  })

  expect decode(plucked) fails :invalid
}
