// The puzzles that come with the page.
import ./circle { Circle }
import ./game { Puzzle, Tempo }
import ./habits { Habit, Habits, usual_habits }

// Addresses and saved scores refer to a level by its id, so an id mustn't change.
pub data Level { key id: Text, title: Text, tip: Text, puzzle: Puzzle }

pub fn position_of(id: Str) -> Int? { all.find_where(level => level.id == id) }

pub fn find(id: Str) -> Level? { all[try position_of(id)] }

pub fn after(id: Str) -> Level? { all.get((try position_of(id)) + 1) }

// It has no id, and so no saved score.
pub fn homemade(made: Puzzle) -> Level {
  tip = "Someone's own groove, scrambled. Copy the link, and a friend can try the very same puzzle."
  Level { id: "", title: "Homemade", tip, puzzle: made }
}

pub fn Level.is_homemade(self) -> Bool { @id.is_empty() }

// Each row is one drummer's, and has the part that they start with and then their target. This runs
// as the page is built, so a wrong par stops the build.
fn puzzle(
  par: Size,
  tempo: Tempo,
  habits: [Habit; 6] = usual_habits.by_seat,
  rows: [(Str, Str)],
) -> Puzzle {
  start = Circle.parse(rows.map(row => row.0).join("-")) else panic("a start is miswritten")
  target = Circle.parse(rows.map(row => row.1).join("-")) else panic("a target is miswritten")
  made = Puzzle.within(par, start, target, Habits { by_seat: habits }, tempo)
    else panic("a par is too low")
  if made.par != par { panic("a par is too high") }
  made
}

pub const all: List<Level> = with_usual_habits + with_new_habits

const with_usual_habits: List<Level> = [
  Level {
    id: "backbeat",
    title: "Backbeat",
    tip: "Bo has nothing to play yet. Press Ada, and Bo will pick up her pattern two steps late.",
    puzzle: puzzle(par: 1, tempo: 112, rows: [
      ("x...x...", "x...x..."),
      ("........", "..x...x."),
      ("xxxxxxxx", "xxxxxxxx"),
      (".......x", ".......x"),
      ("...x....", "...x...."),
      ("x.......", "x......."),
    ]),
  },
  Level {
    id: "tresillo",
    title: "Tresillo",
    tip: "Two hits that land on the same step cancel out. That's how to be rid of a hit you don't want.",
    puzzle: puzzle(par: 2, tempo: 148, rows: [
      ("x..x..x.", "x..x..x."),
      ("..x...x.", "..x...x."),
      ("xx..xx..", "xx.xxx.x"),
      ("....x..x", "....x..x"),
      ("xx.x....", "x..x..x."),
      ("x...x...", "x...x..."),
    ]),
  },
  Level {
    id: "habanera",
    title: "Habanera",
    tip: "Order matters. A drummer whose part is wrong may be holding just what the next one needs.",
    puzzle: puzzle(par: 3, tempo: 132, rows: [
      ("x...x...", "x...x..."),
      ("..xx....", "...x..x."),
      ("x.xx..x.", "x.x.x.x."),
      ("xx..xx..", "x..xx.x."),
      ("x..x..x.", "x..x..x."),
      ("....x...", "....x..."),
    ]),
  },
  Level {
    id: "cinquillo",
    title: "Cinquillo",
    tip: "Bo sits this one out. But a drummer who falls silent sends the pattern on to the next.",
    puzzle: puzzle(par: 3, tempo: 156, rows: [
      ("x...x...", "x...x..."),
      ("..x...x.", "........"),
      ("x.x.x.x.", "x.xxx.xx"),
      (".x...xxx", "...x..x."),
      ("..xx..x.", "x.xx.xx."),
      ("x...x...", "x...x..."),
    ]),
  },
  Level {
    id: "solo",
    title: "Ada's Solo",
    tip: "Line them all up, and a single pass will go the whole way round.",
    puzzle: puzzle(par: 3, tempo: 140, rows: [
      ("x.....x.", "x..x.xx."),
      ("x.x.....", "........"),
      ("........", "........"),
      ("....x.x.", "........"),
      ("........", "........"),
      ("..x.x...", "........"),
    ]),
  },
  Level {
    id: "round",
    title: "Round",
    tip: "Three steps to the beat now. One drummer is enough to wake the whole circle.",
    puzzle: puzzle(par: 6, tempo: 120, rows: [
      ("x.....x.....", "xx....xx...."),
      ("............", "..x.....x..."),
      ("............", "...x.....x.."),
      ("............", "x.....x....."),
      ("............", "..x.....x..."),
      ("............", "x.....x....."),
    ]),
  },
  Level {
    id: "shuffle",
    title: "Shuffle",
    tip: "The lope of the blues. Look for a pass that mends a part in one go.",
    puzzle: puzzle(par: 3, tempo: 108, rows: [
      ("x.....x.....", "x.....x....."),
      ("..xx....xx..", "...x.....x.."),
      ("x.x.xxx.x.xx", "x.xx.xx.xx.x"),
      ("........x..x", "........x..x"),
      ("..x.....x...", "..x.....x..."),
      ("...x.....x..", "x..x..x..x.."),
    ]),
  },
  Level {
    id: "hemiola",
    title: "Hemiola",
    tip: "Three against four. Two drummers have to fall silent, and each sends a pattern on.",
    puzzle: puzzle(par: 4, tempo: 116, rows: [
      (".x.x.......x", "x..x..x..x.."),
      (".x.x.x......", "............"),
      ("x.......x.x.", "x.x.x.x.x.x."),
      (".x.xxx....x.", "....xx....xx"),
      ("xx....xx....", "............"),
      ("x....x..x.xx", "x...x...x..."),
    ]),
  },
  Level {
    id: "buleria",
    title: "Bulería",
    tip: "Flamenco counts its twelve as 3, 3, 2, 2, 2. Try working backward round the circle.",
    puzzle: puzzle(par: 5, tempo: 104, rows: [
      (".....xx.x...", "x.....x....."),
      ("..xx......x.", "...x....x.x."),
      (".xxx.x.x.x..", ".xx.xx.x.x.x"),
      ("....xxx.x...", "x.........x."),
      ("x..x...x....", "x..x..x.x.x."),
      ("....x..x...x", "............"),
    ]),
  },
  Level {
    id: "bembe",
    title: "Bembé",
    tip: "Finn's seven strokes are the best-known bell pattern of West Africa and Cuba.",
    puzzle: puzzle(par: 5, tempo: 116, rows: [
      ("xxx....xxx..", "x..x..x..x.."),
      ("..x.x.....xx", "...x.....x.."),
      ("..x...x.xx..", "x.xx.xx.xx.x"),
      ("....xx....xx", "....xx....xx"),
      (".xx..xx..x..", "x.x..x.x.x.."),
      ("xxx..xxx....", "x.x.xx.x.x.x"),
    ]),
  },
  Level {
    id: "disco",
    title: "Disco",
    tip: "Four on the floor. Someone will have to pass twice, with a different pattern each time.",
    puzzle: puzzle(par: 4, tempo: 118, rows: [
      ("x...x......xx...", "x...x...x...x..."),
      ("....x.......x...", "....x.......x..."),
      ("..x..xx...x..xx.", "..x...x...x...x."),
      (".......x..x...xx", ".......x..x...xx"),
      ("...x..x.........", "...x..x........."),
      ("x......xx.......", "x.......x.x....."),
    ]),
  },
  Level {
    id: "son",
    title: "Son Clave",
    tip: "Everything leans on Esi's five strokes. What she's playing now is of use first.",
    puzzle: puzzle(par: 5, tempo: 98, rows: [
      ("...x.......x....", "...x..x....x..x."),
      (".....x.......x..", "................"),
      ("x.xxx..xx.xxx..x", "x.xxx.xxx.xxx.xx"),
      ("..x...xx..x...xx", "..x...xx..x...xx"),
      (".x.xx.x.xxx.....", "x..x..x...x.x..."),
      (".....x.......x..", "x...x...x...x..."),
    ]),
  },
  Level {
    id: "bossa",
    title: "Bossa Nova",
    tip: "To reach past a drummer who's resting, wake them, and then silence them again.",
    puzzle: puzzle(par: 6, tempo: 76, rows: [
      ("x.xxxx.x....x...", "x..xx..xx..xx..x"),
      ("................", "................"),
      ("x...xxx...xxx...", "x.x.x.x.x.x.x.x."),
      ("..xx....x....x.x", "..x....x.x....x."),
      ("x..x..x...x..x..", "x..x..x...x..x.."),
      (".x..x..x..x...x.", "................"),
    ]),
  },
  Level {
    id: "breakbeat",
    title: "Breakbeat",
    tip: "The bar that a thousand records borrowed. Finn has two things to give.",
    puzzle: puzzle(par: 6, tempo: 112, rows: [
      ("x.......x.xx....", "x.x.......xx...."),
      ("..xx...x.x.x.x.x", "....x..x.x..x..x"),
      ("..xx..x.........", "x.x.x.x.x.x.x.x."),
      (".....x...x....x.", "......x.......x."),
      ("...x.........x..", "...x.........x.."),
      ("xx.....xx.......", "x.......x......."),
    ]),
  },
  Level {
    id: "samba",
    title: "Samba",
    tip: "The whole carnival. Nobody starts with the right part.",
    puzzle: puzzle(par: 7, tempo: 100, rows: [
      ("x....x..x..xx...", "x..xx..xx..xx..x"),
      ("x.xx..xx......x.", "x..x..x...x..x.."),
      ("xxxx..x.x.x.x..x", "x.xxx.xxx.xxx.xx"),
      (".x.....x..x.x...", "....x.......x.x."),
      ("xxxx.x..x...x..x", "x.x.x.xx.x.x.xx."),
      ("..xxx.x.......x.", "x.x..x.x.x..x.x."),
    ]),
  },
]

const with_new_habits: List<Level> = [
  Level {
    id: "maqsum",
    title: "Maqsum",
    tip: "Look at the arrows: they've changed. From here on, each groove gives the drummers new habits.",
    puzzle: puzzle(par: 2, tempo: 144, habits: [4, 3, 2, 1, 5, 2], rows: [
      ("........", "x...x..."),
      (".x....xx", ".x.x..x."),
      ("xxxxxxxx", "xxxxxxxx"),
      ("..x..x.x", "..x..x.x"),
      ("xx.xx.x.", "xx.xx.x."),
      ("x...x...", "x...x..."),
    ]),
  },
  Level {
    id: "one-drop",
    title: "One Drop",
    tip: "In reggae, bass drum and snare fall together. Bo's habit is 0, so he takes a pattern on time.",
    puzzle: puzzle(par: 3, tempo: 140, habits: [4, 0, 2, 1, 3, 6], rows: [
      ("........", "....x..."),
      ("........", "....x..."),
      ("x.xxx.xx", "x.xxx.xx"),
      ("...x...x", "...x...x"),
      ("..x...x.", "..x...x."),
      ("....x...", "x......."),
    ]),
  },
  Level {
    id: "calypso",
    title: "Calypso",
    tip: "Bo is more than a bar late. A habit wraps round, so in eight steps his 11 moves hits as 3 would.",
    puzzle: puzzle(par: 4, tempo: 152, habits: [3, 11, 4, 2, 6, 1], rows: [
      ("x...x...", "x...x..."),
      ("......xx", "...x..x."),
      ("x...x.xx", "x.xxx.xx"),
      (".xxx....", "x..x..x."),
      (".x.x.x.x", ".x.x.x.x"),
      (".xxxxx..", "xx.x.xx."),
    ]),
  },
  Level {
    id: "swing",
    title: "Swing",
    tip: "Finn has the ride cymbal's part. For Esi, nine steps late comes to the same as one beat early.",
    puzzle: puzzle(par: 4, tempo: 132, habits: [3, 5, 6, 2, 9, 3], rows: [
      ("..x.....x...", "x..x..x..x.."),
      ("..x.....x...", ".....x.....x"),
      ("...x.....x..", "...x.....x.."),
      ("........x...", "........x..."),
      ("x...........", "x....x......"),
      ("x....xx.xx.x", "x..x.xx..x.x"),
    ]),
  },
  Level {
    id: "clapping",
    title: "Clapping Music",
    tip: "In Steve Reich's duet, two play one pattern a step apart. Dev gets it only from a full lap.",
    puzzle: puzzle(par: 5, tempo: 104, habits: [5, 1, 3, 2, 1, 2], rows: [
      ("............", "............"),
      ("x...x..x..xx", "............"),
      ("............", "............"),
      (".xxx...x..x.", "xxx.xx.x.xx."),
      ("............", ".xxx.xx.x.xx"),
      (".x..xxx...x.", "............"),
    ]),
  },
  Level {
    id: "seguiriya",
    title: "Seguiriya",
    tip: "Flamenco again, counted 2, 2, 3, 3, 2. Bo has something to give both before and after he changes.",
    puzzle: puzzle(par: 5, tempo: 92, habits: [7, 2, 3, 10, 2, 5], rows: [
      ("x....x..x...", "x.......x..."),
      ("..x.x..x....", "....x..x..x."),
      ("...x..x.xx.x", ".x.x.xx.xx.x"),
      ("x.x........x", "x.x........x"),
      ("xx.....x..x.", "x.x.x..x..x."),
      ("..........x.", "..........x."),
    ]),
  },
  Level {
    id: "baiao",
    title: "Baião",
    tip: "From Brazil's northeast. Cleo is half a bar late, so look straight across her ring.",
    puzzle: puzzle(par: 5, tempo: 104, habits: [6, 3, 8, 4, 12, 2], rows: [
      ("...xx......xx...", "x..x....x..x...."),
      ("...x.......x....", "......x.......x."),
      ("xx..xx.xxx..xx.x", "xx.xxx.xxx.xxx.x"),
      ("....x..x....x...", "....x..x....x..."),
      ("......x....x..x.", "x..x..x.x..x..x."),
      ("x.x...x.x.x..xx.", "..x...x...x...x."),
    ]),
  },
  Level {
    id: "gahu",
    title: "Gahu",
    tip: "An Ewe dance, led by Finn's bell. Esi ends as she begins, at rest, but can't sleep through it.",
    puzzle: puzzle(par: 6, tempo: 120, habits: [8, 14, 3, 5, 1, 10], rows: [
      ("....x..x.x..x..x", "x...x...x...x..."),
      ("...x...x...x...x", "..xx..xx..xx..xx"),
      ("x..xx..xx..xx..x", "x..xx..xx..xx..x"),
      ("....xxx.....xx..", "xx....x.xx......"),
      ("................", "................"),
      (".x.x..xxx.x...xx", "x..x..x...x...x."),
    ]),
  },
  Level {
    id: "guaguanco",
    title: "Guaguancó",
    tip: "Cuban rumba, round Esi's clave. Nobody has the right part, or their usual habit.",
    puzzle: puzzle(par: 7, tempo: 108, habits: [13, 6, 4, 9, 15, 7], rows: [
      (".....xx......xx.", "......x.......x."),
      ("x.xxxx.xx.x..x.x", "x.xx.x.xx.x.xx.x"),
      ("....x.......x...", "x...x...x...x..."),
      ("...x.x..x..x.x..", "...x....x..x...."),
      ("x.xxx...........", "x..x...x..x.x..."),
      ("x......xxxxx....", "x.......x......."),
    ]),
  },
]
