// Songs that several modules' tests share.
import random
import ./scene { Scene }
import ./sheet
import ./song { Sight }
import ./timing

// As a sheet spells them.
pub const countries: List<Text> = ["meadow", "forest", "town", "shore"]
pub const landmark_layers: List<Text> = ["far", "middle", "near"]

pub fn scene_of(text: Str) -> Scene { scene.compose(sheet.read(text)) }

pub const ferry = """
  title The Ferry
  length 1:00
  count-in 3
  verse 0:40 Last   verse
  verse 0:00 One
  verse 0:20 Two
  line 0:04 | I rose before the sun
  cue 0:10 20 near well The well | And drank at Mary's well
  line 0:20 | The road was long
  pause 0:20 to 0:24
  line 0:30 | (softly)
  cue 0:30 48 middle mill The mill
  line 0:30 | The sails went round
  line 0:39.96 | Oh
  cue 0:40 68 far castle The keep | I saw the keep
  cue 0:56 96 near ship The ferry | And the ferry took me home
  pause 0:56 to 1:00
  line 1:00 | Home
  """

pub const carlisle = """
  title The Road to Carlisle
  length 1:00
  count-in 3
  sign 82 | Carlisle 2 miles
  sign 0 | Home
  verse 0:00 One
  cue 0:10 20 near well The well | And drank at Mary's well
  sign 33 | Gretna Green
  pause 0:20 to 0:24
  cue 0:30 48 middle mill The mill | The sails went round
  verse 0:40 Two
  line 0:40 | So high
  sign 68 | Naworth
  cue 0:40 68 far castle The keep | I saw the keep
  cue 0:56 96 near inn The Crown | And there I laid me down
  pause 0:56 to 1:00
  """

// Its signs are where the scroll rests, and where it ends.
pub const coast = """
  length 0:30
  sign 13|Ale & <beds>
  cue 0:10 20 far church The spire
  pause 0:10 to 0:14
  sign 20 | St Bees
  cue 0:26 44 far lighthouse The light
  pause 0:26 to 0:30
  sign 44 | Land's End
  """

// Thirty seconds, with four cues and a pause from frame 275 to 300.
pub fn random_scene(seed: Int) -> Scene {
  var rng = random.new(seed), paces = 0
  var text = "length 0:30\nseed {seed}\npause 0:11 to 0:12\n"
  text.add("forest 0 to 30\ntown 30 to 50\nshore 60 to 75\n")
  for cue in 1..=4 {
    paces += rng.between(13, 20)
    layer = landmark_layers[rng.below(landmark_layers.size)]
    sight = Sight.all[rng.below(Sight.all.size)]
    text.add("cue {timing.clock(cue * 170 + rng.below(9))} {paces} {layer} {sight.name} L{cue}\n")
  }

  scene_of(text)
}

// Every picture in turn, on one layer and in one kind of country.
pub fn parade(layer: Str, country: Str) -> Scene {
  var text = "length 0:20\ntop-speed 20\n{country} 0 to 999\n"
  for index, sight in Sight.all {
    text.add(
      "cue {timing.clock(50 + 30 * index)} {10 + 12 * index} {layer} {sight.name} {sight.name}\n"
    )
  }

  scene_of(text)
}

// Few values, so that cues, pauses and stretches often meet each other and the song's ends.
pub fn odd_sheet(edit rng: random.Rng) -> Text {
  length = [1, 2, 60, 300][rng.below(4)]
  var text = "length {timing.clock(length)}\nseed {rng.below(99)}\ntop-speed {rng.between(1, 20)}\n"
  for cue in 0..rng.below(3) {
    layer = landmark_layers[rng.below(landmark_layers.size)]
    sight = Sight.all[rng.below(Sight.all.size)].name
    text.add(
      "cue {timing.clock(length * rng.below(4) / 3)} {rng.below(3) * 6} {layer} {sight} A{cue}\n"
    )
  }

  if rng.below(3) == 0 {
    text.add("pause {timing.clock(rng.below(length))} to {timing.clock(length)}\n")
  }

  var paces = rng.below(2)
  for _ in 0..rng.below(5) {
    to = paces + [1, 11, 60, 900][rng.below(4)]
    text.add("{countries[rng.below(countries.size)]} {paces} to {to}\n")
    paces = to
  }

  text
}

// Up to `most` words, in one of several kinds of writing.
pub fn random_words(edit rng: random.Rng, most: Int) -> Text {
  kinds = [
    "the old mill is by a café",
    "O WHO WOULD MOW MY MEADOW",
    "mmm wow mum—mum",
    "ЖЖЖ",
    "山のお寺の鐘が鳴る",
    "🌊🌊🌊",
  ]

  words = kinds[rng.below(kinds.size)].words().list()
  List.filled_by(rng.between(1, most), _ => words[rng.below(words.size)]).join(" ")
}
