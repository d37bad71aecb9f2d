// The five members of the band.
pub table Player | person: Str | instrument: Str | color: Literal {
  bass           | "Otis"      | "Double bass"   | "#f0795b"
  drums          | "Mina"      | "Drums"         | "#ee8fc4"
  piano          | "Yusuf"     | "Piano"         | "#7fb4ff"
  vibes          | "Ines"      | "Vibraphone"    | "#6fdcb8"
  sax            | "Dot"       | "Saxophone"     | "#f5cd5f"
}
