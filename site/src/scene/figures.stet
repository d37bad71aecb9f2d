// The five players, who all move to one count of beats, and the neighbors.
import math { pi, tau }
import ../music/player { Player }
import ./sketch { Shape, disc, line, oval, solid }

const ink: Literal = "#1b1720"
const trousers: Literal = "#2b2a3c"
const shirt: Literal = "#f3e9d6"
const chrome: Literal = "#b4b3b8"
const brass: Literal = "#e9b23f"

// `nod` goes from 1 on each beat to 0 between beats, and `sway` from 1 to -1 and back in two beats.
data Pulse { nod: F64, sway: F64 }

pub fn figure(player: Player, beats: F64) -> List<Shape> {
  pulse = Pulse { nod: 0.5 + 0.5 * (tau * beats).cos(), sway: (pi * beats).cos() }
  [oval("#00000048", 0.0, 0.0, 62.0, 6.0)] + match player {
    :bass => bassist(pulse)
    :drums => drummer(pulse) + drum_kit(pulse)
    :piano => grand_piano() + pianist(pulse)
    :vibes => vibraphonist(pulse) + vibraphone()
    :sax => saxophonist(pulse)
  }
}

// A neck and a face, whose eyes are closed.
fn head(skin: Literal, x: F64, y: F64) -> List<Shape> {
  [
    line(skin, 8.0, "M{x} {y}v17"),
    oval(skin, x, y, 10.5, 12.5),
    line(ink, 0.9, "M{x - 6.5} {y}q2 2 4 0m5 0q2 2 4 0M{x - 2.5} {y + 6.5}q2.5 2 5 0"),
  ]
}

// A jacket over a shirt, from the middle of the shoulders down to the hips.
fn jacket(color: Literal, x: F64, y: F64, hip_x: F64) -> List<Shape> {
  [
    solid(color, "M{x - 20.0} {y + 3.0}q20 -8 40 0L{hip_x + 17.0} {y + 60.0}h-34z"),
    solid(shirt, "M{x - 6.0} {y - 1.0}h12l-6 28z"),
    solid(ink, "M{x - 5.0} {y}l10 5v-5l-10 5z"),
  ]
}

fn standing_legs(x: F64, pulse: Pulse) -> List<Shape> {
  [
    line(
      trousers,
      14.0,
      "M{x - 9.0} -88L{x - 12.0 - pulse.nod * 2.0} -48L{x - 13.0} -11M{x + 9.0} -88L{x + 11.0} -11",
    ),
    line(ink, 7.0, "M{x - 12.0} -4l-12 {pulse.nod * 5.0 - 5.0}M{x + 10.0} -4h12"),
  ]
}

fn bassist(pulse: Pulse) -> List<Shape> {
  skin: Literal = "#8a5637"
  (x, y) = (-24.0 + pulse.sway * 1.5, -164.0 + pulse.nod * 2.0)
  (pluck, stop) = (14.0 - pulse.nod * 6.0, -152.0 + pulse.sway * 6.0)
  standing_legs(-26.0, pulse)
    + head(skin, x + 2.0, y)
    + [
      solid(ink, "M{x - 8.0} {y - 7.0}l1 -11h18l1 11z"),
      line(ink, 3.0, "M{x - 14.0} {y - 7.0}h32"),
    ]
    + jacket(Player.bass.color, x, -146.0, -26.0)
    + [line("#cf5f45", 10.0, "M{x + 17.0} -139L40 -128L24 {stop + 3.0}")]
    + double_bass()
    + [
      line("#cf5f45", 10.0, "M{x - 18.0} -139L-36 -106L{pluck - 6.0} -86"),
      disc(skin, pluck, -83.0, 5.0),
      disc(skin, 21.0, stop, 5.0),
    ]
}

fn double_bass() -> List<Shape> {
  [
    line(chrome, 2.0, "M18 0v-14"),
    solid(
      "#a6571f",
      "M18 -124c-8 8 -26 8 -26 28q0 8 5 13c5 4 5 12 -2 17c-16 18 -16 54 23 54c39 0 39 -36 23 -54c-7 -5 -7 -13 -2 -17q5 -5 5 -13c0 -20 -18 -20 -26 -28z",
    ),
    solid(
      "#00000026",
      "M18 -12c39 0 39 -36 23 -54c-7 -5 -7 -13 -2 -17q5 -5 5 -13c0 -20 -18 -20 -26 -28z",
    ),
    line(ink, 1.6, "M7 -70c-7 0 1 20 -7 22M29 -70c7 0 -1 20 7 22M12 -183h12M12 -178h12"),
    solid(ink, "M15.5 -186h5l2.5 110h-10zM13 -46h10l-3 28h-4z"),
    disc("#a6571f", 18.0, -190.0, 5.0),
    line("#ecd3a0", 2.5, "M11 -57h14"),
    line(shirt, 0.35, "M16.5 -176L14 -46M17.5 -176L16.7 -46M18.5 -176L19.3 -46M19.5 -176L22 -46"),
  ]
}

fn drummer(pulse: Pulse) -> List<Shape> {
  skin: Literal = "#e3b48c"
  (x, y) = (pulse.sway * 2.0, -137.0 + pulse.nod * 3.0)
  (left, right) = (-93.0 - pulse.sway * 5.0, -110.0 + pulse.nod * 4.0)
  [solid(ink, "M{x - 14.0} {y + 11.0}v-12a14 15 0 0 1 28 0v12z")]
    + head(skin, x, y)
    + [solid(ink, "M{x - 11.0} {y - 4.0}a11 11 0 0 1 22 0z")]
    + jacket(Player.drums.color, x, -118.0, 0.0)
    + [
      line(trousers, 13.0, "M-12 -58L-34 -52L-36 -8M12 -58L34 -52L36 -8"),
      line("#cf73a8", 9.0, "M{x - 18.0} -112L-33 -94L-26 {left}M{x + 18.0} -112L29 -95L38 {right}"),
      line(
        "#ecd3a0",
        1.8,
        "M-26 {left}l-24 {2.0 - pulse.sway * 12.0}M38 {right}l25 {pulse.nod * 16.0 - 16.0}",
      ),
      disc(skin, -26.0, left, 4.5),
      disc(skin, 38.0, right, 4.5),
    ]
}

fn drum_kit(pulse: Pulse) -> List<Shape> {
  [
    line(
      chrome,
      1.6,
      "M64 -108v88l-12 20m12 -20l12 20M-72 -100v82l-10 18m10 -18l10 18M-44 -60v42l-10 18m10 -18l10 18",
    ),
    oval(brass, 64.0, -103.0, 24.0, 2.0 + pulse.nod * 1.5),
    oval(brass, -72.0, -88.0, 16.0, 2.0),
    oval(brass, -72.0, -92.5 - pulse.sway * 1.5, 16.0, 2.0),
    solid("#8e2f52", "M-61 -72h34v13h-34zM4 -82h26v19h-26z"),
    line(shirt, 2.2, "M-61 -72h34m0 13h-34M4 -82h26m0 19h-26"),
    disc("#8e2f52", 0.0, -31.0, 31.0),
    disc(shirt, 0.0, -31.0, 26.5 + pulse.nod * 0.6),

    // The band's badge is a flight of stairs.
    line("#8e2f52", 2.5, "M-15 -43h8v8h8v8h8v8h7"),
  ]
}

fn grand_piano() -> List<Shape> {
  [
    solid("#3a3444", "M-2 -96L74 -158q16 6 16 26L60 -96z"),
    line(brass, 1.5, "M76 -96L68 -140M0 -97h82"),
    solid(ink, "M-24 -72h16v-24h88q10 0 10 10v22h-114zM-10 -64h10l-2 62h-5zM72 -64h10l-3 62h-5z"),
    line(shirt, 3.0, "M-23 -73h14M-3 -97l6 -22"),
    line("#595266", 1.0, "M-4 -90h88"),
    line(brass, 3.0, "M-6 -2h3M75 -2h3M-8 -9h-9"),
  ]
}

fn pianist(pulse: Pulse) -> List<Shape> {
  skin: Literal = "#b9805a"
  (x, y) = (-60.0 + pulse.sway * 2.5, -130.0 + pulse.nod * 2.0)
  hand = -86.0 + pulse.nod * 7.0
  [
    line("#4a2c1c", 4.0, "M-84 -44v42M-54 -44v42"),
    line("#8e2f3a", 8.0, "M-84 -46h30"),
    line(trousers, 14.0, "M-68 -56L-34 -54L-33 -11"),
    line(ink, 7.0, "M-34 -4l14 {pulse.nod * 4.0 - 6.0}"),
    line(skin, 8.0, "M{x + 2.0} {y}l-3 18"),
    line(Player.piano.color, 27.0, "M-69 -64L{x - 3.0} -102"),
    oval(skin, x + 3.0, y, 11.0, 12.5),
    solid(skin, "M{x + 13.0} {y - 2.0}l4 6l-5 1z"),
    solid("#d9d5d2", "M{x + 11.0} {y - 9.0}c-10 -12 -29 0 -17 17l5 -2l1 -10z"),
    line(ink, 1.0, "M{x} {y - 2.0}h7m0 0a3 3 0 1 1 0 0.1M{x + 7.0} {y + 7.0}q2 1.5 4 0.5"),
    line("#5f92dd", 10.0, "M{x - 2.0} -104L-50 -80L-27 {hand}"),
    oval(skin, -19.0, hand + 1.0, 6.0, 3.5),
  ]
}

fn vibraphonist(pulse: Pulse) -> List<Shape> {
  skin: Literal = "#c99468"
  (x, y) = (pulse.sway * 4.0, -158.0 + pulse.nod * 2.0)
  var shapes = standing_legs(0.0, pulse)
    + [disc("#4a2418", x, y - 17.0, 7.0), oval("#4a2418", x, y - 2.0, 12.5, 13.0)]
    + head(skin, x, y)
    + [solid("#4a2418", "M{x - 11.0} {y - 1.0}a11 13 0 0 1 22 0q-8 -2 -11 -8q-3 6 -11 8z")]
    + jacket(Player.vibes.color, x, -140.0, 0.0)

  for side in [-1.0, 1.0] {
    (across, lift) = (side * 24.0 + x * 2.0, (1.0 + side * pulse.sway) * 5.0)
    shapes.append([
      line(
        "#4dbb98",
        9.0,
        "M{x + side * 18.0} -133L{x + side * 31.0} -113L{across} {-104.0 - lift}",
      ),
      line("#ecd3a0", 1.4, "M{across} {-104.0 - lift}L{across + side * 20.0} {-90.0 - lift * 3.0}"),
      disc(skin, across, -104.0 - lift, 4.5),
      disc("#e2574c", across + side * 20.0, -90.0 - lift * 3.0, 3.2),
    ])
  }

  shapes
}

fn vibraphone() -> List<Shape> {
  var shapes: List<Shape> = [line(ink, 3.5, "M-70 -4v-76h140v76M-70 -12h140")]
  for i in 0..15 {
    x = F64(i) * 9.0 - 63.0
    shapes.push(line("#c99a48", 6.0, "M{x} -75v{50.0 * 0.88.powi(i)}"))
    shapes.push(solid("#e4e6ea", "M{x - 3.8} -81h7.6l-0.8 {F64(i) * 0.2 - 7.0}h-6z"))
  }

  shapes
}

fn saxophonist(pulse: Pulse) -> List<Shape> {
  skin: Literal = "#744528"
  (x, y) = (pulse.sway * 4.0, -157.0 + pulse.nod * 2.0)
  [
    line(skin, 8.0, "M-8 -44L-10 -7M8 -44L10 -7"),
    line("#b8352f", 6.0, "M-10 -4l-9 {pulse.nod * 4.0 - 4.0}M10 -4h9"),
    disc(ink, x, y - 6.0, 19.0),
  ]
    + head(skin, x, y)
    + [
      disc(Player.sax.color, x - 13.0, y - 13.0, 5.0),
      solid("#3f4c9c", "M{x - 17.0} -137q17 -6 34 0L11 -100L{27.0 - x} -38q-27 7 -54 0L-11 -100z"),
      line(Player.sax.color, 3.5, "M-10 -100h20"),
      line(
        skin,
        7.5,
        "M{x - 16.0} -133L{x - 25.0} -106L{x + 1.0} {y + 60.0}M{x + 16.0} -133L{x + 32.0} -114L{x + 15.0} {y + 36.0}",
      ),
    ]
    + saxophone(x, y + 7.0)
    + [disc(skin, x + 3.0, y + 60.0, 4.5), disc(skin, x + 14.0, y + 36.0, 4.5)]
}

// It hangs from the player's mouth.
fn saxophone(x: F64, y: F64) -> List<Shape> {
  [
    line(brass, 3.0, "M{x} {y}q12 2 11 14"),
    line(ink, 2.6, "M{x} {y}l3 0.7"),
    solid(
      brass,
      "M{x + 9.0} {y + 12.0}l-7 56c-1 18 24 20 27 2l8 -15l-16 -9l-2 21c-1 5 -6 4 -6 0l0.5 -55z",
    ),
    line("#ffdc84", 4.5, "M{x + 20.0} {y + 45.0}l18 10"),
    line(shirt, 2.2, "M{x + 10.0} {y + 24.0}v0.1m-0.5 12v0.1m-0.5 6v0.1m-0.5 6v0.1m-0.5 12v0.1"),
  ]
}

// These stand on the floor at a player's feet.
pub fn candles() -> List<Shape> {
  [(-58.0, -16.0), (44.0, -20.0), (56.0, -12.0)].flat_map(
    ((x, top)) => [
      disc("#ffb95e22", x, top - 5.0, 16.0),
      disc("#ffc97844", x, top - 5.0, 8.0),
      solid(shirt, "M{x - 2.5} 4V{top}h5V4z"),
      oval("#fff3c4", x, top - 5.0, 2.0, 4.5),
    ].list()
  )
}

const neighbors_skin: Literal = "#d9a47f"
const nightshirt: Literal = "#a9bfd6"

// A neighbor is drawn upward from the pillow.
pub fn sleeping_neighbor() -> List<Shape> {
  [
    oval(nightshirt, 0.0, -3.0, 17.0, 6.0),
    oval(neighbors_skin, 0.0, -16.0, 10.5, 12.0),
    line(ink, 0.9, "M-6.5 -17q2 2 4 0m5 0q2 2 4 0"),
    oval(ink, 0.0, -9.0, 2.0, 2.4),
  ] + nightcap(-16.0)
}

// They sit up and scowl, with their arms folded.
pub fn woken_neighbor() -> List<Shape> {
  [
    line(neighbors_skin, 8.0, "M0 -66v17"),
    solid(nightshirt, "M-20 -48q20 -8 40 0L18 0h-36z"),
    line("#8aa2bd", 9.0, "M-19 -44L-22 -22L12 -27M19 -44L22 -22L-12 -22"),
    oval(neighbors_skin, 0.0, -66.0, 10.5, 12.5),
    line(shirt, 5.0, "M-4.5 -65h0.1m8.9 0h0.1"),
    line(ink, 2.4, "M-4.5 -65h0.1m8.9 0h0.1"),
    line(ink, 1.1, "M-8 -70l6 2.5M8 -70l-6 2.5M-3 -58q3 -2.5 6 0"),
  ] + nightcap(-67.0)
}

fn nightcap(y: F64) -> List<Shape> {
  [
    solid("#5f7fb0", "M-10 {y - 6.0}q2 -18 16 -14q10 3 14 16q-6 -8 -10 -7v5z"),
    line(shirt, 3.0, "M-9.5 {y - 6.5}h19"),
    disc(shirt, 20.0, y - 3.0, 3.0),
  ]
}
