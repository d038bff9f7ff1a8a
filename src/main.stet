// The command line. Only this module reads or writes anything.
import cli
import io
import printf
import ./cover
import ./crank
import ./layers { Layer }
import ./rehearsal
import ./report
import ./scene { Scene }
import ./sheet
import ./show
import ./signs
import ./strips
import ./timing

// Paints a landscape that rolls past in time with a song.
type Command =
  | plan(sheet: cli.File)                     // check a cue sheet, and print how to crank it
  | paint(sheet: cli.File, folder: cli.File)  // save the animation and the strips in a folder
  | still(sheet: cli.File, time: Text)        // print the picture at a time such as 1:05, as SVG
  // save an animation of one passage, whose ends are each a time or a verse's name
  | rehearse(sheet: cli.File, from: Text, to: Text, file: cli.File)

Command is cli.Cli

fn load(file: cli.File) -> Scene {
  // It never hides a refusal.
  claim if succeeds { sheet.read returned _ and scene.compose returned _ }
  claim sheet.read.calls.size <= 1 and scene.compose.calls.size <= 1

  scene.compose(sheet.read(io.read_text(file.path())))
}

// The files that `paint` saves.
type Picture = animation | sky | strip(Layer)

fn Picture.path(self, folder: Path) -> Path {
  match self {
    :animation => "{folder}/scroll.svg"
    :sky => "{folder}/sky.svg"
    :strip(layer) => "{folder}/strip-{Int(layer) + 1}-{layer.name}.svg"
  }
}

fn Picture.draw(self, landscape: Scene) -> Text {
  match self {
    :animation => show.animation(landscape)
    :sky => strips.backdrop(landscape)
    :strip(layer) => strips.strip(landscape, landscape.grounds[Int(layer)])
  }
}

type BadArgument { message: Text }

fn paint(file: cli.File, folder: Path) {
  // A sheet that's refused leaves the folder as it was.
  claim before io.save(_, _, _) { load returned _ }
  claim before io.make_folders(_, _) { load returned _ }
  claim never uses files except [files.read, io.make_folders, io.save]

  landscape = load(file)
  var pictures: List<Picture> = [:animation, :sky]
  for layer in Layer.all { pictures.push(:strip(layer)) }

  io.make_folders(folder)
  for picture in pictures {
    if io.is_same_file(file.path(), picture.path(folder)) {
      fail BadArgument { message: "a picture would be saved over the cue sheet" }
    }
  }

  for picture in pictures { io.save(picture.path(folder), picture.draw(landscape)) }
}

fn still(file: cli.File, time: Str) {
  frame = timing.parse(time) else fail BadArgument { message: "\"{time}\" isn't a time like 1:05" }
  landscape = load(file)
  if frame > landscape.song.length {
    fail BadArgument { message: "the song ends at {timing.clock(landscape.song.length)}" }
  }

  io.write_stdout(show.still(landscape, frame))
}

fn rehearse(file: cli.File, from: Str, to: Str, out: Path) {
  // The sheet is judged first, so that its refusal outranks a wrong argument.
  claim before rehearsal.passage(_, _, _) { load returned _ }

  // Nothing is saved or listed unless all is well, and the sheet is never replaced.
  claim before io.save(_, _, _) { rehearsal.passage returned _ }
  claim before io.save(saved, _, _) { io.is_same_file(file.path(), saved) returned false }
  claim before io.write_stdout(_) { io.save returned _ }
  claim never uses files except [files.read, io.save]

  landscape = load(file)
  passage = rehearsal.passage(landscape.song, from, to)
  if io.is_same_file(file.path(), out) {
    fail BadArgument { message: "the rehearsal would be saved over the cue sheet" }
  }

  io.save(out, show.rehearsal(landscape, passage))
  io.write_stdout(report.rehearsal(landscape.song, passage))
}

fn run(command: Command) {
  match command {
    :plan(file) => io.write_stdout(report.timetable(load(file)))
    :paint(file, folder) => paint(file, folder.path())
    :still(file, time) => still(file, time)
    :rehearse(file, from, to, out) => rehearse(file, from, to, out.path())
  }
}

fn complain(exit_code: u8, messages: [Text]) -> u8 {
  for message in messages {
    io.print_error("scroll: {printf.replace_control_chars(message)}")
  }

  exit_code
}

fn main() -> u8 {
  command = cli.read<Command>("scroll") catch e { return cli.report(e) }
  run(command) catch failure {
    return match failure {
      sheet.Mistakes(e) => complain(1, e.messages)
      crank.Unplayable(e) => complain(1, e.messages)
      signs.Unreached(e) => complain(1, e.messages)
      cover.Covered(e) => complain(1, e.messages)
      rehearsal.NoPassage(e) => complain(2, [e.message])
      BadArgument(e) => complain(2, [e.message])
      io.Error(e) => complain(2, ["{e}"])
    }
  }

  0
}
