// Reads a score from the text notation that README.md describes.
import ./bar { Bar, BarNumber, Event, Mark, Mute, Setup, Signature, Staff, Words, parse_bar_number }
import ./links { Head, Slur, Spot, Tie }
import ./markings { Dynamic, Hairpin, Markings, Technique }
import ./pitch
import ./rhythm
import ./score { Header, Instrument, Name, Score, Title }

pub data Mistake { line: Size, message: Text }

type Line { number: Size, text: Str, tokens: List<Str> }

fn Line.mistake(self, take message: Text) -> Mistake { Mistake { line: @number, message } }

// The ends of links that have begun, each with its line for error messages.
type Pending {
  tie_starts: List<(Head, Size)> = [],
  slur_starts: Map<(Size, Size), List<(Spot, Size)>> = Map(),  // by player and voice
}

type Reader {
  header: Header,
  in_hand: List<Setup>,  // for each player
  bars: List<Bar> = [],
  slurs: List<Slur> = [],
  pending: Pending = Pending {},
}

type Heading { number: BarNumber, mark: Mark?, cue: Words?, signature: Signature }

// Within a bar, each player's lines have to come in this order. Mistakes use these names.
type Stage = switch | mute | notes

type VoiceLine { player: Size, voice: Size, number: Size }

// A bar whose lines are still being read.
type OpenBar {
  heading: Heading,
  staves: List<Staff>,
  stages: List<Stage>,  // how far each player's lines have got
  voice_lines: List<VoiceLine> = [],
}

pub fn read_score(text: Str) -> Score {
  lines = significant_lines(text)
  bar_starts = List.filled_by(lines.size, at => at).filter(at => lines[at].tokens[0] == "bar")
  first = bar_starts.first()
    else fail Mistake { line: lines.last()?.number else 1, message: "the score has no bars" }

  var reader = read_header(lines[0], lines[min(1, first)..first])
  for at, start in bar_starts {
    reader.read_bar(lines[start], lines[start + 1..(bar_starts.get(at + 1) else lines.size)])
  }

  ties = reader.pending.tie_starts.map(((start, line)) => {
    links.tie_from(reader.bars, start, _ => true) else fail Mistake {
      line,
      message: if links.changes_mute_or_technique(reader.bars, start.spot) {
        "a tie can't cross a change of mute, or between pizz and arco"
      } else {
        "a tie needs the same pitch next, in its voice and on its instrument"
      },
    }
  })

  for _, starts in reader.pending.slur_starts {
    if starts.first() is some((_, line)) { fail Mistake { line, message: "a slur never ends" } }
  }

  Reader { header, bars, slurs, .. } = take reader
  Score.checked(header, bars, ties, slurs) else panic("each rule was checked on its own line")
}

fn significant_lines(text: Str) -> List<Line> {
  var lines = List<Line>()
  for at, line in text.lines() {
    trimmed = line.trim()
    if trimmed.starts_with("#") {
      if has_text_after_break(trimmed) {
        fail Mistake {
          line: at + 1,
          message: "the comment has more text after a line break that isn't LF or CRLF",
        }
      }
    } else if not trimmed.is_empty() {
      lines.push(Line { number: at + 1, text: trimmed, tokens: split_tokens(trimmed) })
    }
  }

  lines
}

// These don't end a line of the notation, but an editor may show what follows on a new one.
const other_breaks: List<Text> = ["\r", "\u{b}", "\u{c}", "\u{85}", "\u{2028}", "\u{2029}"]

fn has_text_after_break(comment: Str) -> Bool {
  other_breaks.any(each => comment.cut_text(each).1 is some(rest) and not rest.is_blank())
}

const blanks = ascii_set(" \t\n\r\u{c}")

// Text in double quotes is one token, whatever spaces it has. But a rehearsal mark may begin with
// a quote and never close it, so that ends at the next space as usual.
fn split_tokens(line: Str) -> List<Str> {
  if not line.has('"') { return line.words().list() }
  var tokens = List<Str>(), rest = line
  while not rest.is_empty() {
    is_quoted = rest.starts_with("\"") and tokens.last() != "mark"
    quoted = if is_quoted { 1 + rest[1..].find_or_end('"') } else { 0 }
    end = quoted + (rest[quoted..].bytes.find_in(blanks) else rest.size - quoted)
    tokens.push(rest[..end])
    rest = rest[end..].trim_start()
  }

  tokens
}

fn read_header(first: Line, rest: [Line]) -> Reader {
  ["title", _, ..] = first.tokens else fail first.mistake("expected a title, as in: title Overture")
  title = Title.of(first.text.trim_prefix("title").trim())
    else fail first.mistake("the title has a control character")
  var header = Header { title, instruments: [], players: [] }, in_hand = List<Setup>()
  for line in rest {
    match line.tokens {
      ["instrument", name, "sounds", sounds, "needs", seconds, ..] => {
        if header.instruments.any(other => other.name == name) {
          fail line.mistake("there's already an instrument named {name}")
        }

        header.instruments.push(read_instrument(line, name, sounds, seconds))
      }
      ["player", name, "on", instrument] => {
        if header.players.any(other => other == name) {
          fail line.mistake("there's already a player named {name}")
        }

        header.players.push(read_name(line, name))
        in_hand.push(Setup { instrument: find_instrument(header, line, instrument) })
      }
      else => fail line.mistake(
        "expected `instrument NAME sounds PITCH needs 5s`, `player NAME on INSTRUMENT` or a bar"
      )
    }
  }

  Reader { header, in_hand }
}

fn read_instrument(line: Line, name: Str, sounds: Str, seconds: Str) -> Instrument {
  Instrument {
    name: read_name(line, name),
    sounds: read_pitch(line, sounds),
    seconds_to_switch: read_seconds(line, seconds),
    seconds_to_mute: match line.tokens[6..] {
      [] => none
      ["mute", time] => read_seconds(line, time)
      else => fail line.mistake(
        "expected `instrument NAME sounds PITCH needs 5s`, and at most `mute 2s` after it"
      )
    },
  }
}

fn read_seconds(line: Line, token: Str) -> u16 {
  parse_seconds(token) else fail line.mistake("{token} isn't a time like 5s")
}

fn parse_seconds(text: Str) -> u16? { u16.of(try (try text.strip_suffix("s")).parse_digits(10)) }

fn read_name(line: Line, token: Str) -> Name {
  Name.of(token) else fail line.mistake("{token} isn't a name: use a to z, digits and hyphens")
}

fn read_words(line: Line, quoted: Str) -> Words {
  parse_words(quoted)
    else fail line.mistake("words need printable text in double quotes, with none inside")
}

fn parse_words(quoted: Str) -> Words? {
  Words.of(try (try quoted.strip_prefix("\"")).strip_suffix("\""))
}

fn read_pitch(line: Line, token: Str) -> pitch.ConcertPitch {
  pitch.parse_pitch(token) else fail line.mistake("{token} isn't a pitch like F#4")
}

fn find_instrument(header: Header, line: Line, name: Str) -> Size {
  header.instruments.find_where(instrument => instrument.name == name)
    else fail line.mistake("there's no instrument named {name}")
}

fn find_player(header: Header, line: Line, name: Str) -> Size {
  header.players.find_where(player => player == name)
    else fail line.mistake("there's no player named {name}")
}

fn Reader.read_bar(edit self, first: Line, body: [Line]) {
  var open = OpenBar(read_heading(first, @bars.last()), @in_hand)
  for line in body {
    match line.tokens {
      ["switch", name, "to", instrument] => open.read_switch(@header, line, name, instrument)
      ["mute", name, mute] => open.read_mute(@header, line, name, mute)
      ["mute", ..] => fail line.mistake("expected `mute PLAYER NAME` or `mute PLAYER off`")
      else => @read_notes(edit open, line)
    }
  }

  @in_hand = open.staves.map(staff => staff.setup())
  @bars.push(open.close())
}

fn OpenBar.new(take heading: Heading, in_hand: [Setup]) -> OpenBar {
  OpenBar {
    heading,
    staves: in_hand.map(held => Staff { instrument: held.instrument, mute: held.mute, voices: [] }),
    stages: List.filled(in_hand.size, Stage.switch),
  }
}

// Moves a player on to `stage`, and refuses to go back to an earlier one.
fn OpenBar.advance(edit self, line: Line, player: Size, stage: Stage) {
  reached = @stages[player]
  if Int(stage) < Int(reached) {
    fail line.mistake("a {stage.name} has to come before the player's {reached.name} in its bar")
  }

  @stages[player] = stage
}

fn OpenBar.read_switch(edit self, header: Header, line: Line, name: Str, instrument: Str) {
  player = find_player(header, line, name)
  @advance(line, player, :switch)
  next = find_instrument(header, line, instrument)
  if next != @staves[player].instrument { @staves[player] = Staff { instrument: next, voices: [] } }
}

fn OpenBar.read_mute(edit self, header: Header, line: Line, name: Str, mute: Str) {
  player = find_player(header, line, name)
  @advance(line, player, :mute)
  @staves[player].mute = read_mute_name(line, mute, header.instruments[@staves[player].instrument])
}

fn Reader.read_notes(edit self, edit open: OpenBar, line: Line) {
  name = line.tokens[0].strip_suffix(":")
    else fail line.mistake("expected `PLAYER: NOTES`, `switch PLAYER to INSTRUMENT` or a bar")
  player = find_player(@header, line, name)
  open.advance(line, player, :notes)
  voice = open.staves[player].voices.size
  open.voice_lines.push(VoiceLine { player, voice, number: line.number })
  open.staves[player].voices.push(@read_voice(line, player, voice))
}

// Refuses a voice that doesn't fill the bar.
fn OpenBar.close(take self) -> Bar {
  OpenBar { heading, staves, voice_lines, .. } = take self
  Heading { number, mark, cue, signature } = take heading
  Bar.new(number, mark, signature, staves, cue) catch misfit {
    line = voice_lines.first_where(
      each => each.player == misfit.player and each.voice == misfit.voice
    ) else panic("every voice has a line")
    length = rhythm.fraction_text(misfit.ticks)
    fail Mistake {
      line: line.number,
      message: "the voice lasts {length}, but the bar is {signature.meter.text()}",
    }
  }
}

fn read_mute_name(line: Line, token: Str, instrument: Instrument) -> Mute? {
  if token == "off" { return none }
  if instrument.seconds_to_mute is none { fail line.mistake("{instrument.name} takes no mutes") }
  read_name(line, token)
}

fn read_heading(line: Line, previous: (read Bar)?) -> Heading {
  number =
    parse_bar_number(line.tokens.get(1) else "") else fail line.mistake("expected a bar number")
  if previous is some(bar) and number <= bar.number {
    fail line.mistake("bar {number} can't come after bar {bar.number}")
  }

  var mark: Mark? = none
  var cue: Words? = none
  var meter = previous?.signature.meter
  var key = previous?.signature.key
  var tempo = previous?.signature.tempo
  var seen = Set<Str>()
  for pair in line.tokens[2..].chunks(2) {
    if seen.has(pair[0]) { fail line.mistake("{pair[0]} is given twice") }
    seen.add(pair[0])
    match pair {
      ["mark", token] =>
        mark = Mark.of(token) else fail line.mistake("the mark has a control character")
      ["meter", token] =>
        meter = rhythm.parse_meter(token) else fail line.mistake("{token} isn't a meter like 6/8")
      ["key", token] =>
        key = pitch.parse_key(token) else fail line.mistake("{token} isn't a key like 2#, 3b or 0")
      ["tempo", token] =>
        tempo = rhythm.parse_tempo(token) else fail line.mistake("{token} isn't a tempo like 4=120")
      ["cue", token] => cue = read_words(line, token)
      else => fail line.mistake(
        "expected mark, meter, key or tempo, each with a value, or a cue with its words"
      )
    }
  }

  match (meter, key, tempo) {
    (some(m), some(k), some(t)) => Heading {
      number,
      mark,
      cue,
      signature: Signature { meter: m, key: k, tempo: t },
    }
    else => fail line.mistake("the first bar needs a meter, a key and a tempo")
  }
}

fn Reader.read_voice(edit self, line: Line, player: Size, voice: Size) -> List<Event> {
  var events = List<Event>(), written = Markings {}
  for token in line.tokens[1..] {
    if read_marking(line, token, edit written) { continue }
    spot = Spot { bar: @bars.size, player, voice, event: events.size }
    events.push(@read_event(line, token, spot, replace(edit written, Markings {})))
  }

  if not written.is_empty() { fail line.mistake("a marking needs a note after it") }
  events
}

// Returns false if the token isn't a marking.
fn read_marking(line: Line, token: Str, edit written: Markings) -> Bool {
  if token[0].is_digit() { return false }
  if Dynamic.from_name(token) is some(dynamic) {
    if written.dynamic is not none { fail line.mistake("a note can only have one dynamic") }
    written.dynamic = dynamic
  } else if Hairpin.all.first_where(each => each.sign == token) is some(hairpin) {
    if written.hairpin is not none { fail line.mistake("a note can only have one hairpin") }
    written.hairpin = hairpin
  } else if Technique.from_name(token) is some(technique) {
    if written.technique is not none { fail line.mistake("a note can only have one pizz or arco") }
    written.technique = technique
  } else if token.starts_with("\"") {
    if written.words is not none { fail line.mistake("a note can only have one set of words") }
    written.words = read_words(line, token)
  } else {
    return false
  }

  true
}

// Reads a token such as 4:r, 8.:F#5( or 2:C4~+E4.
fn Reader.read_event(
  edit self,
  line: Line,
  token: Str,
  spot: Spot,
  take written: Markings,
) -> Event {
  (length_text, some(rest)) =
    token.cut(':') else fail line.mistake("{token} isn't a note like 4:C5")
  length = rhythm.parse_length(length_text)
    else fail line.mistake("{length_text} isn't a length like 4 or 8.")
  without_starts = rest.trim_end_chars("(")
  chord = without_starts.trim_end_chars(")")
  if chord == "r" {
    if chord != rest { fail line.mistake("a slur can't start or end on a rest") }
    if not written.is_empty() { fail line.mistake("a marking can't stand before a rest") }
    return Event { length, pitches: [] }
  }

  for _ in chord.size..without_starts.size { @end_slur(line, spot) }
  for _ in without_starts.size..rest.size {
    @pending.slur_starts.get_or_insert((spot.player, spot.voice), []).push((spot, line.number))
  }

  var pitches = List<pitch.ConcertPitch>()
  for head in chord.split('+') {
    if head.ends_with("~") {
      @pending.tie_starts.push((Head { spot, pitch: pitches.size }, line.number))
    }

    pitches.push(read_pitch(line, head.trim_suffix("~")))
  }

  Event { length, pitches, markings: written }
}

fn Reader.end_slur(edit self, line: Line, end: Spot) {
  (start, _) = @pending.slur_starts.get_or_insert((end.player, end.voice), []).pop()
    else fail line.mistake("a slur ends, but none has begun")
  @slurs.push(Slur { start, end })
}
