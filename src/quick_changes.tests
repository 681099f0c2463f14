import ./drafts { Recipe }
import ./samples { band_text, low, reed, score_of, tpt }
import ./slow_models { Warning, model_warnings, versions }

// Returns the time for each of the reed player's switches that's too quick. The oboe needs 4s.
fn times_in(music: Str) -> List<Duration> {
  text = band_text(music, opening: "meter 4/4 key 0 tempo 4=60")
  quick_changes(score_of(text), reed).map(quick => quick.time)
}

test "a switch is timed by the rests and silent bars around it, at their own tempos" {
  expect times_in("reed: 1:C4; bar 2; switch reed to oboe; reed: 1:C4") == [0s]
  expect times_in("reed: 2:C4 2:r; bar 2; switch reed to oboe; reed: 4:r 2.:C4") == [3s]
  expect times_in(
    "reed: 2:C4 2:r; reed: 2.:C4 4:r; reed: 1:r; bar 2; switch reed to oboe; reed: 2:r 2:C4"
  ) == [3s]
  expect times_in("reed: 1:C4; bar 2 tempo 4.=80; bar 3; switch reed to oboe; reed: 1:C4") == [2s]
}

test "exactly enough time isn't warned of, even if it's made of thirds of a second" {
  expect times_in("reed: 2:C4 2:r; bar 2; switch reed to oboe; reed: 2:r 2:C4").is_empty()
  expect times_in(
    "reed: 1:C4; bar 2 meter 4/4 tempo 4=180; bar 3; bar 4; bar 5; switch reed to oboe; reed: 1:C4"
  ).is_empty()
}

test "a switch needs no time before the first note, or if it's never played" {
  expect times_in("bar 2 tempo 4=240; switch reed to oboe; reed: 1:C4").is_empty()
  expect times_in(
    "reed: 1:C4; bar 2 tempo 4=999; switch reed to oboe; bar 3; switch reed to clarinet; reed: 1:C4"
  ).is_empty()
}

// The trumpet takes 3s to mute. The flugel takes 2s to pick up, and 5s to mute.
fn trumpet_times(music: Str) -> List<Duration> {
  quick_changes(score_of(band_text("tpt: 2:C4; bar 2; {music}")), tpt).map(quick => quick.time)
}

test trumpet_times {
  "mute tpt cup; bar 3; tpt: 8:r 4.:C4"                             => [2.5s]
  "mute tpt cup; bar 3; tpt: 4:r 4:C4"                              => []  // exactly enough
  "mute tpt cup; tpt: 2:C4; bar 3; mute tpt hat; tpt: 4:r 4:C4"     => [0s, 1s]
  "mute tpt cup; bar 3; mute tpt off; tpt: 2:C4"                    => []  // It's never played.
  "bar 3; switch tpt to flugel; mute tpt cup; tpt: 2:C4"            => [2s]
  "bar 3; bar 4; switch tpt to flugel; mute tpt cup; tpt: 4:r 4:C4" => []  // exactly enough
  "mute tpt cup; bar 3; switch tpt to flugel; tpt: 2:C4"            => []  // The switch took it off.
}

// Returns the time that's named in the warning for two notes in a row, each after its own lines.
// The horn takes 7s to pick up and 1s to mute, and the tuba 3s and 6s.
fn time_needed(first: Str, second: Str) -> Text {
  music = score_of(band_text("{first}; low: 2:C4; bar 2; {second}; low: 2:C4"))
  quick_changes(music, low)[0].text(music).cut_last(' ').1 else panic("a warning has a space")
}

test time_needed {
  "", "switch low to tuba; mute low cup"                   => "6s"
  "mute low cup", "switch low to tuba; mute low cup"       => "6s"
  "mute low cup", "switch low to tuba"                     => "3s"
  "mute low cup", "switch low to tuba; mute low off"       => "3s"
  "switch low to tuba", "switch low to horn; mute low cup" => "7s"
  "mute low cup", "switch low to horn; mute low hat"       => "1s"
}

test "the longest bar at the slowest tempo can be timed" {
  slow = "reed: 1:C4; bar 2 meter 255/1 tempo 5765760=1; bar 3 meter 4/4; "
    + "switch reed to oboe; reed: 1:C4"
  expect times_in(slow).is_empty()
}

test "the warnings match a simple model, before and after cuts" (recipe: Recipe) {
  for version in versions(recipe) {
    for player in 0..recipe.players {
      found = quick_changes(version.score, player).map(quick => Warning {
        last_bar: quick.last_bar,
        next_bar: quick.next_bar,
        time: quick.time,
        text: quick.text(version.score),
      })

      expect found == model_warnings(version.draft, player)
    }
  }
}
