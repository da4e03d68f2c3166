// The catalog of invented minerals.
import json { Json }

// A crystal splits light into two rays, and delays one of them. That delay, in nanometers, decides
// the color that it shows between crossed filters.
pub table Hue | title: Str | delay: Int {
  silver      | "Silver"   | 235
  gold        | "Gold"     | 358
  violet      | "Violet"   | 550
  blue        | "Blue"     | 665
  coral       | "Coral"    | 975
  magenta     | "Magenta"  | 1045
  green       | "Green"    | 1262
}

// Stripes are twins: parts of one crystal that grew as mirror images of each other.
pub table Stripes | title: Str {
  plain           | "No stripes"
  halves          | "Two halves"
  bands           | "Fine stripes"
  tartan          | "Tartan stripes"
}

// The shape that a crystal takes when nothing is in its way.
pub type Habit = lath | prism | hexagon | rhomb | block

// `dark_at` is how many degrees a grain's cleavage lines lean from a crosshair when it goes dark,
// and `ink` is the mineral's color on a map. Each hue has a pair that no test can tell apart.
pub table Mineral | title: Str | symbol: Str | hue: Hue | stripes: Stripes | dark_at: Int
    | habit: Habit | ink: Literal {
  rimespar   | "Rimespar"   | "Rm" | :silver  | :bands  | 16 | :lath    | "#d9dee3"
  ashlarine  | "Ashlarine"  | "As" | :silver  | :bands  | 22 | :block   | "#b9c2cb"
  weftstone  | "Weftstone"  | "Wf" | :silver  | :tartan | 18 | :block   | "#8e9aa8"
  honeyspar  | "Honeyspar"  | "Hs" | :gold    | :plain  | 0  | :prism   | "#f5dc78"
  tansite    | "Tansite"    | "Tn" | :gold    | :plain  | 8  | :hexagon | "#efcd5a"
  orielite   | "Orielite"   | "Or" | :gold    | :plain  | 35 | :rhomb   | "#c49a2c"
  vesperine  | "Vesperine"  | "Vs" | :violet  | :halves | 14 | :prism   | "#b9a0e3"
  sloeite    | "Sloeite"    | "Sl" | :violet  | :halves | 19 | :lath    | "#a88bdb"
  duskspar   | "Duskspar"   | "Dk" | :violet  | :halves | 33 | :block   | "#8566c2"
  halcyonite | "Halcyonite" | "Hc" | :blue    | :plain  | 25 | :hexagon | "#8cc4ee"
  tarnite    | "Tarnite"    | "Tr" | :blue    | :plain  | 30 | :prism   | "#74b4e8"
  jaystone   | "Jaystone"   | "Jy" | :blue    | :bands  | 27 | :lath    | "#4585c9"
  embrite    | "Embrite"    | "Em" | :coral   | :plain  | 42 | :rhomb   | "#f7b077"
  vulpine    | "Vulpine"    | "Vp" | :coral   | :plain  | 36 | :prism   | "#f29f5c"
  kindlespar | "Kindlespar" | "Kn" | :coral   | :plain  | 12 | :lath    | "#d4702f"
  campionite | "Campionite" | "Cm" | :magenta | :plain  | 20 | :hexagon | "#f4a6c6"
  thriftine  | "Thriftine"  | "Th" | :magenta | :plain  | 15 | :rhomb   | "#ee91b8"
  damaskite  | "Damaskite"  | "Dm" | :magenta | :tartan | 21 | :block   | "#cf5c90"
  fernspar   | "Fernspar"   | "Fn" | :green   | :plain  | 3  | :prism   | "#9bd6a8"
  sedgeite   | "Sedgeite"   | "Sg" | :green   | :plain  | 0  | :lath    | "#82ca94"
  tealine    | "Tealine"    | "Tl" | :green   | :halves | 24 | :hexagon | "#3f9d78"
}

pub Hue is Json
pub Stripes is Json
pub Mineral is Json

pub fn Mineral.description(self) -> Text {
  "{@hue.title} · {@stripes.title.lower_ascii()} · dark near {@dark_at}°"
}
