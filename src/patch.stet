// One patch of the mountain, and its layers of fuel.

// How full a layer is, in percent.
pub type Load = Int where 0 <= it <= 100

pub type Ground = soil | rock | creek | homes | ruins

pub data Patch {
  ground: Ground = :soil,
  grass: Load = 0,
  wood: Load = 0,    // fallen wood
  young: Load = 0,   // young trees
  crowns: Load = 0,  // the tops of the grown trees
}

// Below this, the crowns are too far apart to burn.
pub const least_crowns = 20

// The ladder that can lead flames into the crowns in the worst weather, and in ordinary dry
// weather.
pub const least_ladder = 80
pub const choked_ladder = 120

pub fn Patch.has_crowns(self) -> Bool { @ground == :soil and @crowns >= least_crowns }

// How well the lower layers lead flames upward. Young trees count most, since they stand upright.
pub fn Patch.ladder(self) -> Int { @grass / 4 + @wood / 2 + @young }

// What a patch looks like from the lookout.
pub table Cover | symbol: Char | title: Str {
  open          | '^'          | "open pines"
  crowded       | 'A'          | "crowded pines"
  choked        | 'M'          | "choked pines"
  saplings      | 't'          | "young trees"
  meadow        | '"'          | "grass"
  rock          | ' '          | "bare rock"
  creek         | '~'          | "creek"
  homes         | 'H'          | "homes"
  ruins         | '_'          | "burned homes"
}

pub fn Patch.cover(self) -> Cover {
  match @ground {
    :rock => :rock
    :creek => :creek
    :homes => :homes
    :ruins => :ruins
    :soil if not @has_crowns() => if @young >= 30 { :saplings } else { :meadow }
    :soil if @ladder() >= choked_ladder => :choked
    :soil if @ladder() >= least_ladder => :crowded
    :soil => :open
  }
}

expect Patch { grass: 100, wood: 100, crowns: 60 }.cover() == :open
expect Patch { wood: 40, young: 60, crowns: 60 }.cover() == :crowded
expect Patch { wood: 80, young: 80, crowns: 60 }.cover() == :choked
expect Patch { young: 80, crowns: 19 }.cover() == :saplings
