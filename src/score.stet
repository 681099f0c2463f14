// A whole score. Its claims hold for every Score, whether it was built, cut or read from a file.
import bytes { Bytes }
import ./bar { Bar, is_printable }
import ./lasting
import ./links { Slur, Tie }
import ./pitch { ConcertPitch }

// A player's name is also the name of their file. With no capitals, two names can't turn out to be
// the same file on a disk that ignores case.
pub type Name = Text where not it.is_empty() and it.bytes.all(c => c is 'a'..='z' | '0'..='9' | '-')
pub type Title = Text where not it.is_blank() and is_printable(it)

pub data Instrument {
  name: Name,
  sounds: ConcertPitch,          // what its written C4 sounds as
  seconds_to_switch: u16,        // how long a player needs to change to it
  seconds_to_mute: u16? = none,  // and to change its mute, if it takes mutes
}

pub data Header { title: Title, instruments: List<Instrument>, players: List<Name> }

pub type Score {
  pub readonly header: Header,
  pub readonly bars: List<Bar>,
  pub readonly ties: List<Tie>,
  pub readonly slurs: List<Slur>,
}
  claim @header.has_distinct_names() and not @bars.is_empty()
  claim every at in 1..@bars.size { @bars[at - 1].number < @bars[at].number }
  claim every bar in @bars { @header.matches(bar) }
  claim every tie in @ties { tie.fits(@bars) }
  claim every slur in @slurs { slur.fits(@bars) }

pub Score is Bytes { is_saved = true }

pub fn is_valid(header: Header, bars: [Bar], ties: [Tie], slurs: [Slur]) -> Bool {
  header.has_distinct_names()
    and not bars.is_empty()
    and (every at in 1..bars.size { bars[at - 1].number < bars[at].number })
    and bars.all(bar => header.matches(bar))
    and ties.all(tie => tie.fits(bars))
    and slurs.all(slur => slur.fits(bars))
}

pub fn Score.new(
  take header: Header,
  take bars: List<Bar>,
  take ties: List<Tie>,
  take slurs: List<Slur>,
) -> Score {
  proved require is_valid(header, bars, ties, slurs)

  Score { header, bars, ties, slurs }
}

pub fn Score.checked(
  take header: Header,
  take bars: List<Bar>,
  take ties: List<Tie>,
  take slurs: List<Slur>,
) -> Score? {
  if is_valid(header, bars, ties, slurs) { Score(header, bars, ties, slurs) } else { none }
}

// Returns what a player has in hand in the bar at position `at`.
pub fn Score.instrument(self, at: Size, player: Size) -> read Instrument {
  @header.instruments[@bars[at].staves[player].instrument]
}

fn Header.has_distinct_names(self) -> Bool {
  Set.of(@players).size == @players.size
    and Set.of(@instruments.map(instrument => instrument.name)).size == @instruments.size
}

pub fn Header.matches(self, bar: Bar) -> Bool {
  bar.staves.size == @players.size and bar.staves.all(staff => {
    staff.instrument < @instruments.size
      and (staff.mute is none or @instruments[staff.instrument].seconds_to_mute is not none)
  })
}

// This spells the rule out apart from `Tie.fits`, so that a slip there can't hide a wrong tie.
pub proof fn a_tie_never_joins_different_pitches(score: Score, tie: Tie) {
  require score.ties.has(tie)
  claim sound_of(score, tie.start) == sound_of(score, tie.end)
}

pub proof fn a_tie_never_changes_mute_or_technique(score: Score, tie: Tie) {
  require score.ties.has(tie)
  claim score.bars[tie.start.spot.bar].staves[tie.start.spot.player].mute
    == score.bars[tie.end.spot.bar].staves[tie.end.spot.player].mute
  claim lasting.manner_at(score.bars, tie.start.spot).technique
    == lasting.manner_at(score.bars, tie.end.spot).technique
}

spec fn sound_of(score: Score, head: links.Head) -> Int {
  spot = head.spot
  event = score.bars[spot.bar].staves[spot.player].voices[spot.voice][spot.event]
  event.pitches[head.pitch].semitones()
}
