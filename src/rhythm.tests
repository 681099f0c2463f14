fn fraction_of(lengths: Str) -> Text {
  fraction_text(
    lengths.words().list().sum(word => (parse_length(word) else panic("{word}")).ticks())
  )
}

test fraction_of {
  "1"              => "1/1"
  "4."             => "3/8"
  "4.."            => "7/16"
  "128..."         => "15/1024"
  "12 12 12"       => "1/4"
  "20 20 20 20 20" => "1/4"
  "143 143"        => "2/143"
}

test "lengths, meters and tempos read back as they're written" (meter: Meter, tempo: Tempo) {
  expect parse_length(tempo.beat.text()) == tempo.beat
  expect parse_meter(meter.text()) == meter
  expect parse_tempo(tempo.text()) == tempo
}

test "other words aren't lengths, meters or tempos" {
  expect parse_length(each("", ".", "0", "17", "256", "4....", ".4", "-4")) is none
  expect parse_meter(each("4", "0/4", "4/0", "4/3", "256/4", "4/4/4")) is none
  expect parse_tempo(each("120", "4=0", "4=1000", "=60")) is none
}
