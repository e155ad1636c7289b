// How the worm feels, and what changes that.

pub type Cheer = Int where 0 <= it <= 10

pub const hatching_cheer = 5

// A worm that wakes in a better mood tunnels further that day.
pub table Mood | face: Str | steps: Size | remark: Str {
  queasy       | "@_@"     | 4           | "It gurgles like a drain."
  miserable    | "T_T"     | 5           | "It lies as flat as a bookmark."
  glum         | "._."     | 6           | "It sighs at the punctuation."
  content      | "o_o"     | 7           | "It hums to itself."
  happy        | "^_^"     | 8           | "It wiggles as it reads."
  blissful     | "^o^"     | 9           | "It ties itself in a bow."
}

pub table mood_of(is_clogged: Bool, cheer: Cheer) -> Mood {
  true  | _      => :queasy
  false | 0..=1  => :miserable
  false | 2..=3  => :glum
  false | 4..=6  => :content
  false | 7..=8  => :happy
  false | 9..=10 => :blissful
}

pub fn Mood.is_sour(self) -> Bool { self is :queasy | :miserable | :glum }

pub table Event | cheer: Int {
  treat         | 2
  loved         | 1
  loathed       | -2
  clog          | -2
  growth        | 1
  fast          | -3
}

// Cheer stops at both ends of its scale.
pub fn after(cheer: Cheer, events: [Event]) -> Cheer {
  (cheer + events.sum(event => event.cheer)).clamp(0, 10)
}

// Sleep brings cheer halfway back to where it began. Without that, a glum worm comes to loathe all
// that it eats, and never recovers.
pub fn settled(cheer: Cheer) -> Cheer { hatching_cheer + (cheer - hatching_cheer) / 2 }

expect after(5, [:treat]) == 7 and after(9, [:treat]) == 10
expect after(1, [:fast]) == 0 and after(5, [:loathed, :treat, :clog]) == 3
expect settled(0) == 3 and settled(5) == 5 and settled(10) == 7
