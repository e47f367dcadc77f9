import random
import ./arena { Arena }
import ./driver { Editor, line_under_map }
import ./front { is_on_line }
import ./keys { down, left, random_keys, right, shift_right, up }
import ./map_file
import ./movement { Character, Footing, Pace }
import ./race { Arrivals }
import ./river { river_cast, river_map }
import ./sketch { cell, random_marked_picture, random_picture, sketch }

fn screen_after(keys: Str) -> Text {
  var editor = Editor(Arena.new(9, 5))
  editor.press(keys)
}

test "each paint has a key" {
  expect screen_after("w{right}m{right}a{right}j").contains("██░░≈≈→→")
  expect not screen_after("wg").contains("██")
}

test "a jump pad turns when it's painted again" {
  expect screen_after("jj").contains("↓↓") and screen_after("jjjjj").contains("→→")
}

test "the pen paints as the cursor moves, until it's lifted" {
  screen = screen_after("m {left}{left} {left}")
  expect screen.count("░░") == 3 and screen.contains("1,2 ground")
}

test "the cursor stops at the edges" {
  expect screen_after(up.repeat(9) + left.repeat(9)).contains("0,0 ground")
  expect screen_after(down.repeat(9) + shift_right).contains("8,4 ground")
}

test "a map that's larger than the screen scrolls with the cursor" {
  var editor = Editor(Arena.new(120, 60))
  expect editor.press("a").contains("≈≈")
  screen = editor.press(shift_right.repeat(20) + "m")
  expect screen.contains("░░") and not screen.contains("≈≈")
}

test "a screen of any size can be drawn" (columns: u8, rows: u8) {
  var editor = Editor(Arena.new(30, 20))
  editor.resize(columns, rows)
  _ = editor.press("w")
}

test "starts and prizes can be placed and removed" {
  expect screen_after("r{right}b{right}p{right}mp").contains("R✕B✕A B░")
  expect not screen_after("rx").contains("R⚑")
}

test "a new prize takes the first name that's free" {
  expect screen_after("p{right}p{left}x{right}{right}p").contains("B A ")
}

test "a marker never shares a cell with a wall or another marker" {
  screen = screen_after(each("wp", "pw"))
  expect screen.contains("can't be in a wall")
  expect screen_after("rb").contains("already a start") and screen_after("rb").contains("R⚑")
}

test "the next key clears a notice" { expect screen_after("rb{up}").contains("4,1 ground") }

test "the ground is shaded by who arrives first, and follows each edit" {
  var editor = Editor(sketch("R.....B"))
  expect editor.press("").contains("R⚑· · ✕ - - B⚑")
  expect editor.press("{left}{left}m").contains("R⚑░░✕ ✕ - - B⚑")
}

test "each character has their own times" {
  var editor = Editor(sketch("R~..B"))
  expect editor.press("").contains("Red 40, Blue 20")
  expect editor.press("cc").contains("Red never, Blue 30")
  screen = editor.press("CCC")
  expect screen.contains("▸Diver") and screen.contains("Red 17, Blue 24")
}

test "the line is drawn where the teams meet" {
  var editor = Editor(sketch("R...B ..... ..%.."))
  screen = editor.press("")
  expect screen.contains("R⚑· ✕ - B⚑") and screen.contains("· · ● - - ") and screen.contains("●░")
}

test "the first meeting is marked when it's at a prize" {
  var editor = Editor(sketch("R.A.B"))
  expect editor.press("").contains("R⚑· A✕- B⚑")
}

test "every cell of the meeting and the line is marked, whatever else is on it" (seed: u64) {
  var rng = random.new(seed)
  var arena = sketch(random_marked_picture(edit rng, 6, 4, "ACDRRBB"))
  spot = cell(rng.below(6), rng.below(4))
  if arena.obstacle(spot) is none { arena.place(spot, :prize(["AB", "Gold"][rng.below(2)])) }
  var editor = Editor(arena)
  rows = editor.press("\t".repeat(rng.below(4))).lines().map(line => line.char_list())
  report = editor.app.report()
  for at in arena.terrain.cells() {
    shown = rows[1 + at.y][1 + 2 * at.x..3 + 2 * at.x]
    is_meeting = report.meeting is some(meeting) and meeting.cells.has(at)
    expect shown.has('✕') == is_meeting
    expect shown.has('●') == (is_on_line(report.race, at) and not is_meeting)

    // Nor does a mark hide anything.
    if editor.app.suggestions().find(at) is some(index) {
      expect shown[0] == "123".char_list()[index]
    }

    if arena.markers.has(at) { expect "RBACDG…".char_list().has(shown[0]) }
  }
}

test "the sidebar scores every character, and times every prize" {
  var editor = Editor(sketch("CR~A..B"))
  screen = editor.press("")
  expect screen.contains("▸A      40    30  Blue +10")
    and screen.contains(" C      10    80  Red +70")
  expect screen.contains("▸Soldier      split") and screen.contains(" Tank         Blue ahead")
  expect screen.contains("Ground       Blue +14.2%") and screen.contains("Prizes       Red +31.7%")
  expect screen.contains("First meet   at tick 40")
}

test "a gap of five digits is shown whole" {
  var arena = sketch("R........A.B")
  arena.characters[0].ground = 2000
  var editor = Editor(arena)
  expect editor.press("").contains("18000  4000  Blue +14000")
}

// A corridor of mud with the prize near Blue, whose times have anything from one to eight digits.
fn corridor(length: u8, pace: Pace) -> Editor {
  var arena = sketch("R{"%".repeat(length)}.A%B")
  arena.characters[0].mud = pace
  Editor(arena)
}

// The words that follow the label, up to the edge of its panel.
fn words_after(screen: Str, label: Str) -> Text {
  rest = screen.cut_text(label).1 else panic("{label} isn't on the screen")
  rest.cut_text("│").0.words().list().join(" ")
}

fn expected_row(arrivals: Arrivals) -> Text {
  (some(red), some(blue)) = (arrivals.red, arrivals.blue) else panic("both teams arrive")
  if red == blue { return "{red} {blue} tie" }
  "{red} {blue} {if red < blue { "Red +{blue - red}" } else { "Blue +{red - blue}" }}"
}

test "the sidebar shows every number whole, however large" (length: u8, pace: Pace) {
  var editor = corridor(length, pace)
  screen = editor.press("\t")
  report = editor.app.report()
  meeting = report.meeting else panic("they meet")
  expect words_after(screen, "First meet") == "at tick {meeting.ticks}"
  expect words_after(screen, "▸A") == expected_row(report.race.at(editor.app.cursor))
  for index, spot in editor.app.suggestions() {
    expect words_after(screen, "→{index + 1}") == expected_row(report.race.at(spot))
  }
}

test "a row that a narrow terminal cuts short says so" (length: u8, pace: Pace, narrowing: u8) {
  var editor = corridor(length, pace)
  editor.resize(50 - narrowing % 40, 24)
  shown = words_after(editor.press("\t"), "▸A")
  expect shown == expected_row(editor.app.report().race.at(editor.app.cursor))
    or shown.ends_with("…")
}

// The example map, with these names for its prizes A, B and C.
fn river_named(names: [Text]) -> Editor {
  var arena = river_map()
  for index, prize in arena.prizes() {
    arena.remove_marker(prize.cell)
    arena.place(prize.cell, :prize(names[index]))
  }

  Editor(arena)
}

test "the Fairness panel shows the imbalance of the whole cast, whoever is selected" {
  var editor = Editor(river_map())
  expect words_after(editor.press(each("", "c", "\t")), "Imbalance") == "59.0"
  expect words_after(screen_after(""), "Imbalance") == "0.0"
  expect words_after(screen_after("rp"), "Imbalance") == "388.0"
}

// What the five rows at the top of the Fairness panel begin with.
fn listed_characters(screen: Str) -> List<Text> {
  rows = screen.lines()[1..6].filter_map(line => line.cut_text("││").1)
  rows.map(row => "{row.words().list()[0]}")
}

test "the Fairness panel lists five characters, and scrolls to the one that's selected" {
  var arena = river_map()
  arena.characters.push(Character { ..arena.characters[0], name: "Medic" })
  arena.characters.push(Character { ..arena.characters[2], name: "Heavy Gunner B" })
  var editor = Editor(arena)
  opened = editor.press("")
  expect listed_characters(opened) == ["▸Soldier", "Scout", "Tank", "Diver", "Medic"]
  expect opened.lines()[6].contains("Imbalance    98.9")
  scrolled = editor.press("C")
  expect listed_characters(scrolled) == ["Scout", "Tank", "Diver", "Medic", "▸Heavy"]
  expect scrolled.contains("▸Heavy Gunne… Red ahead")
}

test "the list shows the prizes' names whole, and so does the line under the map" {
  var editor = river_named(["Gold", "Goblet", "Rocket launcher"])
  screen = editor.press("")
  expect screen.contains("│                   Red  Blue  First   │")
    and screen.contains("│ Gold              170   122  Blue +48│")
    and screen.contains("│ Goblet             68   194  Red +126│")
    and screen.contains("│ Rocket launcher   168   156  Blue +12│")
  expect line_under_map(editor.press("\t"))
    == "17,4 ground · Red 170, Blue 122 · brush: wall, pen up · Gold"
}

test "short names leave room for all 24 columns of the map" {
  var editor = Editor(river_map())
  screen = editor.press("")
  expect screen.contains("│       Red  Blue  First     │")
    and screen.contains("│ A     170   122  Blue +48  │")
  expect screen.lines()[0].cut_text("╭ Fairness").0.char_count() == 2 + 2 * 24
}

test "a name is cut at 16 columns, or sooner on a narrow terminal" {
  var editor = river_named(["A", "B", "Invisibility cloak"])
  screen = editor.press("\t\t\t")
  expect words_after(screen, "▸Invisibility cl…") == "168 156 Blue +12"
  expect line_under_map(screen).ends_with("· Invisibility cloak")
  editor.resize(70, 24)
  expect line_under_map(editor.press("")).ends_with("· Invisibility …")
  editor.resize(36, 24)
  expect words_after(editor.press(up), " Invisibi…") == "168 156 Blue +12"
}

// Three names without digits, which are listed in this order. Some of their characters take two
// columns, or none, or can't be shown.
fn random_names(edit rng: random.Rng) -> List<Text> {
  pieces = ["a", "b", "c", "d", "e", "f", " g", "é", "e\u{301}", "金", "🚀", "\th", "\n"]
  names = ["X", "Y", "Z"].map(first => {
    "{first}{List.filled_by(rng.below(18), _ => pieces[rng.below(pieces.size)]).join("")}"
  })

  names.sorted_by(name => (name.size, name[..]))
}

// The column where the first such text on the line ends.
fn end_column(line: Str, text: Str) -> Int {
  expect line.contains(text)
  tui.display_width(line.cut_text(text).0) + tui.display_width(text)
}

test "any name is shown as far as 16 columns allow, with the numbers lined up" (seed: u64) {
  var rng = random.new(seed)
  names = random_names(edit rng)
  var editor = river_named(names)
  editor.resize(62 + rng.below(80), 24)
  lines = editor.press("\t").lines()
  rows = lines[12..19].map(line => "{line.cut_text("││").1 else panic("the sidebar is there")}")
  for index, row in [rows[1], rows[5], rows[6]] {
    name = names[index].replace("\t", " ").replace("\n", "?")
    expect row.contains(if tui.display_width(name) <= 16 { name } else { tui.truncate(name, 16) })
  }

  numbers = ["170   122", "160   160", "136   138", "168   170", " 68   194", "168   156"]
  for index, times in numbers {
    expect end_column(rows[1 + index], times) == end_column(rows[0], "Red  Blue")
  }
}

fn digits_by_row(screen: Str) -> List<List<u8>> {
  screen.lines().map(line => line.bytes.filter(byte => byte.is_digit()))
}

test "no name costs a digit anywhere on the screen, on any terminal" (seed: u64, pace: Pace) {
  var rng = random.new(seed)
  var named = river_named(random_names(edit rng)), lettered = Editor(river_map())
  ticks = if rng.below(2) == 0 { 0 } else { pace - 10 }
  named.app.adjust_pace(:ground, ticks)
  lettered.app.adjust_pace(:ground, ticks)
  for _ in 0..8 {
    keys = ["\t", "\t", "c", up][rng.below(4)]
    (columns, rows) = (20 + rng.below(50), 12 + rng.below(13))
    named.resize(columns, rows)
    lettered.resize(columns, rows)
    expect digits_by_row(named.press(keys)) == digits_by_row(lettered.press(keys))
  }
}

test "Tab goes to each prize in turn, and shows its suggestions" {
  var editor = Editor(sketch("RA......B#C"))
  screen = editor.press("\t")
  expect screen.contains("R⚑A · 2 1✕3 - - B⚑") and screen.contains("→1    40    40  tie")
  expect editor.press("\t").contains("No better spot") and editor.app.cursor == cell(10, 0)
  expect editor.press("\t").contains("▸A")
}

test "Tab lifts the pen as it goes to a prize" {
  var editor = Editor(river_map())
  expect editor.press(" ").contains("Imbalance    57.8")
  expect line_under_map(editor.press("\t"))
    == "17,4 ground · Red 170, Blue 122 · brush: wall, pen up · A"
  expect editor.press(right).contains("\n18,4 ground")
  expect editor.press("u").contains("Imbalance    59.0")
}

test "Tab does nothing on a map with no prizes" {
  var editor = Editor(Arena.new(24, 19))
  expect line_under_map(editor.press(" \t"))
    == "12,9 wall · Red never, Blue never · brush: wall, pen down"
}

test "a digit takes a suggestion, and does nothing if there isn't one" {
  var editor = Editor(sketch("RA......B"))
  expect editor.press("1\t2").contains("▸A      30    50  Red +20")
  expect editor.press("31").contains("▸A      40    40  tie")
}

test "a long list of prizes scrolls to the one that's selected" {
  var editor = Editor(Arena.new(80, 1))
  screen = editor.press("p{right}".repeat(30) + "\t".repeat(28))
  expect screen.contains("▸AB ") and not screen.contains("│ A ")
}

test "taking a suggestion narrows the gap" (seed: u64) {
  var rng = random.new(seed)
  var rows = random_picture(edit rng, 9, 9).words().map(row => copy row.bytes)
  for y, marker in "RAB".bytes { rows[3 * y + rng.below(3)][rng.below(9)] = marker }
  var editor = Editor(sketch(rows.map(row => row.utf8_lossy()).join(" ")))
  _ = editor.press("c".repeat(rng.below(4)) + "\t")
  while not editor.app.suggestions().is_empty() {
    before = editor.app.report().race.at(editor.app.cursor).gap()
    _ = editor.press("{1 + rng.below(editor.app.suggestions().size)}")
    after = editor.app.report().race.at(editor.app.survey.arena.prizes()[0].cell).gap()
    expect after is some(gap) and gap < (before else Int.max_value())
  }
}

test "undo and redo bring back the map and its times" {
  var editor = Editor(sketch("RA......B"))
  first = editor.press("")
  painted = editor.press("w")
  expect painted != first and editor.press("u") == first and editor.press("U") == painted
  expect editor.press("u\t1u").contains(" A      10    70  Red +60")
}

test "a key that changes nothing isn't a step to undo, and an edit ends redo" {
  expect not screen_after("wwxu").contains("██")
  expect screen_after("gu").contains("Nothing to undo")
  expect screen_after("wumU").contains("Nothing to redo")
}

// Counts the cells, markers and ticks of pace that differ. A marker that has moved counts once.
fn edits_between(a: Arena, b: Arena) -> Int {
  cells = a.terrain.cells()
  added = cells.count(at => b.markers.has(at) and b.markers.get(at) != a.markers.get(at))
  removed = cells.count(at => a.markers.has(at) and a.markers.get(at) != b.markers.get(at))
  var count = cells.count(at => a.terrain.at(at) != b.terrain.at(at)) + max(added, removed)
  for index, character in a.characters {
    for footing in Footing.all {
      count += ((character.pace(footing) else 0) - (b.characters[index].pace(footing) else 0)).abs()
    }
  }

  count
}

test "a long run of keys is undone one edit at a time, and redone the same way" (seed: u64) {
  var rng = random.new(seed)
  opened = sketch(random_marked_picture(edit rng, 7, 5, "RBAC"))
  var editor = Editor(opened), undone = List<Arena>()
  _ = editor.press(random_keys(edit rng, 150))
  loop {
    before = editor.app.survey.arena
    if editor.press("u").contains("Nothing to undo") { break }
    expect edits_between(before, editor.app.survey.arena) == 1
    undone.push(before)
  }

  expect editor.app.survey.value == App.new(opened).survey.value
  while undone.pop() is some(later) {
    _ = editor.press("U")
    expect editor.app.survey.arena == later
    expect map_file.encode(editor.app.survey.value) == map_file.encode(App.new(later).survey.value)
  }
}

test "a character's paces can be changed, and the times follow" {
  var editor = Editor(sketch("RA%~B"))
  expect editor.press("e{right}{right}{down}{left}\r").contains(" A      12    61")
  expect editor.press("uuu").contains(" A      10    60")
}

test "undoing a tick of one character's pace leaves another selected" {
  var editor = Editor(river_map())
  expect editor.press("e{right}{right}\r").contains("Imbalance    59.7")
  screen = editor.press("ccu")
  expect screen.contains("▸Tank") and screen.contains("Imbalance    59.2")
  expect editor.press("CC").contains(" A     190   136")
}

test "no pace goes below one tick, but a character can stop swimming and start again" {
  var editor = Editor(sketch("RA%~B"))
  expect editor.press("e" + left.repeat(20) + "\r").contains(" A       1    51")
  expect editor.press("e{up}" + left.repeat(40) + "\r").contains(" A       1 never")
  expect editor.press("e{up}{right}\r").contains(" A       1    22")
}

test "the hints and the help fit on a small terminal" {
  expect screen_after("").contains("x remove") and screen_after("").contains("? help")
  expect screen_after("?").contains("opposite ways.") and not screen_after("?").contains("…")
  expect screen_after("?").contains("1,048,576 cells at most")
  expect screen_after("").contains("  fix  ") and screen_after("?").contains("find fixes")
  expect screen_after("").contains("  undo") and screen_after("").contains("  load  ")
  expect screen_after("?").contains("load the file again") and not screen_after("").contains("…")
  expect screen_after("?").lines()[0].contains("Help")
    and screen_after("?").lines()[23].contains("╯")
  expect not screen_after("?w\r").contains("██")
}

test "no keys break the editor" (choices: List<u8>) {
  var editor = Editor(sketch("R.A~. .#%>B"))
  for choice in choices.first_items(60) {
    _ = editor.frame()
    events = editor.session.active_events()
    editor.session.send_event(events[choice % events.size])
    expect editor.app.survey.arena.terrain.has(editor.app.cursor)
  }
}

test "no spot for B on the river example is in the river, where Tank can't go" {
  var editor = Editor(river_map())
  screen = editor.press("\t\t")
  expect editor.app.suggestions() == [cell(10, 7), cell(10, 6), cell(10, 5)]
  expect screen.contains("→1   104   146") and screen.contains("→2   100   150")
  expect screen.contains("→3    96   154")
  expect words_after(editor.press("1"), "Imbalance") == "37.4"
  expect editor.press("cc").contains("▸B     156   219")
  _ = editor.press("cc\t")
  expect editor.app.suggestions() == [cell(7, 14), cell(9, 13), cell(10, 12)]
}

// One row with water in the middle, for Soldier and Tank, with the cursor on the prize.
fn ford(prize_x: Int) -> Editor {
  var arena = sketch("R.~~~.B", river_cast(["Soldier", "Tank"]))
  arena.place(cell(prize_x, 0), :prize("A"))
  var editor = Editor(arena)
  editor.app.visit_next_prize()
  editor
}

test "a prize that Tank reaches stays out of the water, and one that he doesn't may move in it" {
  var ashore = ford(1), afloat = ford(2)
  screen = ashore.press("")
  expect screen.contains("No better spot nearby.") and ashore.press("1") == screen
  expect afloat.press("").contains("→1    70    70")
  expect afloat.app.suggestions() == [cell(3, 0)]
}

// The rows of the list of prizes, from its heading down, without the border.
fn prize_rows(screen: Str) -> List<Text> {
  below = screen.cut_text("╭ Prizes").1 else panic("the list is there")
  rows = below.lines()[1..].filter_map(line => line.cut_text("││").1)
  rows.map(row => "{row.trim_suffix("│").trim_end()}").filter(row => not row.is_empty())
}

test "times of six digits stay under their headings" {
  var arena = river_map()
  arena.characters[0] = Character { name: "Soldier", ground: 9000, mud: 9000, water: 9000 }
  var editor = Editor(arena)
  editor.resize(100, 24)
  rows = prize_rows(editor.press("\t\t"))
  expect rows[0] == "        Red   Blue  First"
  expect rows[1] == " A   145800  99012  Blue +46788"
  expect rows[2] == "▸B    61200 174600  Red +113400"
  expect rows[3] == "  →1  93600 131400  Red +37800"
  expect rows[6] == " C   135012 115200  Blue +19812"
}

// Mud and water can be so much slower than ground that short times and long ones share a list.
test "every time and gap is under its heading, whatever their sizes" (seed: u64) {
  var rng = random.new(seed), arena = sketch(random_marked_picture(edit rng, 20, 3, "RBACD"))
  paces = List.filled_by(3, _ => [1, 90, 9000, 30_000, 65_535][rng.below(5)])
  arena.characters = [Character { name: "Slug", ground: paces[0], mud: paces[1], water: paces[2] }]
  var editor = Editor(arena)
  editor.resize(100, 24)
  for _ in 0..4 {
    rows = prize_rows(editor.press("\t"))
    [red, blue, first] = word_spans(rows[0]) else panic("there are three headings")
    for row in rows[1..].filter(row => not row.contains("No better spot")) {
      // After its label, a row has the two times and then the gap.
      spans = word_spans(row)
      expect (spans[1].1, spans[2].1, spans[3].0) == (red.1, blue.1, first.0)
    }
  }
}

// The columns where each word begins and ends.
fn word_spans(row: Str) -> List<(Int, Int)> {
  var spans = List<(Int, Int)>(), column = 0
  for word in row.split(' ') {
    if not word.is_empty() { spans.push((column, column + tui.display_width(word))) }
    column += tui.display_width(word) + 1
  }

  spans
}
