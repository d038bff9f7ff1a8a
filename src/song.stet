// What the singer asks for.
import ./layers { Layer, Paces }
import ./timing { Frame }

pub type Sight =
  | oak
  | stones
  | well
  | gallows
  | cottage
  | inn
  | mill
  | church
  | castle
  | lighthouse
  | bridge
  | ship

pub data Landmark {
  name: Text,
  lyric: Text = "",
  sight: Sight,
  layer: Layer,
  frame: Frame,  // its cue
  paces: Paces,  // its distance along the road
} where layer.takes_landmarks()

// A line of the song that has no landmark.
pub data Line { frame: Frame, words: Text }

// It lasts from this frame until the next verse.
pub data Verse { frame: Frame, name: Text }

// A signpost beside the road. It has a distance, but no time of its own.
pub data Sign { paces: Paces, words: Text }

// The scroll shows the same picture from the first of these frames to the second.
pub data Pause { from: Frame, to: Frame } where from < to

// The land is meadow wherever no stretch says otherwise.
pub type Country = meadow | forest | town | shore

pub data Stretch { country: Country, from: Paces, to: Paces } where from < to

// In paces a second. At 20, the road crosses the window in under two seconds.
pub type TopSpeed = Int where 1 <= it <= 20

// In seconds.
pub type CountIn = Int where 0 <= it <= timing.max_count_in

pub data Song {
  title: Text = "",
  length: Frame,
  seed: Int = 1,
  top_speed: TopSpeed = 6,
  count_in: CountIn = 0,
  landmarks: List<Landmark> = [],  // in the order of their cues
  lines: List<Line> = [],          // in the sheet's order
  verses: List<Verse> = [],        // in the sheet's order
  signs: List<Sign> = [],          // in order along the road
  pauses: List<Pause> = [],
  stretches: List<Stretch> = [],
}

pub spec fn Song.is_in_order(self) -> Bool {
  every i in 1..@landmarks.size { @landmarks[i - 1].frame <= @landmarks[i].frame }
}

// Says which landmark a message is about.
pub fn Landmark.label(self) -> Text { "\"{@name}\" ({timing.clock(@frame)}, pace {@paces})" }

pub fn Line.label(self) -> Text { "the line \"{@words}\" ({timing.clock(@frame)})" }
pub fn Verse.label(self) -> Text { "the verse \"{@name}\" ({timing.clock(@frame)})" }
pub fn Sign.label(self) -> Text { "the sign \"{@words}\" (pace {@paces})" }
