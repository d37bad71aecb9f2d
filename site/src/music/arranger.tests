import ./player { Player }

test "nobody sits out a bar, so every player can always be heard" (seed: u16) {
  for bar in arrange(seed).bars {
    expect Player.all.all(player => bar.any(note => note.player() == player))
    expect bar.all(note => 0 <= note.tick < 12 and note.length > 0 and 0 < note.force <= 100)
  }
}

test "the bass, the piano and the vibraphone agree on each bar's chord" (seed: u16) {
  for i, bar in arrange(seed).bars {
    chord = tune.measures[i % 16].chord
    for note in bar {
      if note.tone is :piano(pitch) | :vibes(pitch) { expect chord.has(pitch) }
      if note.tone is :bass(pitch) and note.tick == 0 { expect pitch == chord.root }
    }
  }
}

test "the saxophone swings the first bar as it's written" {
  notes = arrange(1).bars[0].filter(note => note.player() == :sax)
  expect notes.map(note => note.tone)
    == [:sax(57), :sax(62), :sax(65), :sax(69), :sax(67), :sax(65)]
  expect notes.map(note => (note.tick, note.length))
    == [(0, 2), (2, 1), (3, 2), (5, 4), (9, 2), (11, 1)]
}
