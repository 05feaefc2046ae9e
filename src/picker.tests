import random
import extra/tui
import ./app { App }
import ./map_model { list_entry, strips }
import ./model { Fighter, Gap, brawler, close_quarters, counts, dodge, poke }
import ./moves_file
import ./sitting { Sitting, chart_of, dialog_rows, dialog_words, down, up }
import ./view { Screen }

fn choosing(
  current: Bout,
  sequences: List<Frozen<Sequence>>,
  window: Window = 1,
  width: Int = 80,
) -> Sitting {
  Sitting(Screen { app: App.new(current, window), sequences }, (width, 24))
}

table list_key(side: Side) -> Str {
  :left  => "1"
  :right => "2"
}

// Returns the bout that's charted after these keys, which have to close the list.
fn bout_after(take designer: Sitting, keys: Str) -> Bout {
  expect dialog_rows(designer.press(keys)).is_empty()
  designer.screen.app.bout()
}

fn compare_with_model(left: Fighter, right: Fighter, spare: Fighter, gap: Int, window: Window = 1) {
  fighters = [left, right, spare]
  sequences = List.filled_by(fighters.size, row => fighters[row].sequence("row-{row}"))
  current = Bout { left: sequences[0], right: sequences[1], distance: gap }
  for side in Side.all {
    var designer = choosing(current, sequences, window)
    lines = dialog_words(designer.press(list_key(side)))
    for row, fighter in fighters {
      (on_left, on_right) = if side is :left { (fighter, right) } else { (left, fighter) }
      expect lines.has("row-{row} {counts(on_left, on_right, gap, window)}")

      bout = bout_after(designer, "{up}{down.repeat(row)}\r")
      expect bout.left == sequences[if side is :left { row } else { 0 }]
      expect bout.right == sequences[if side is :right { row } else { 1 }]
      expect bout.distance == gap
    }
  }
}

test "each row counts the bout that choosing it would start" (
  left: Fighter,
  right: Fighter,
  spare: Fighter,
  gap: Gap,
) {
  compare_with_model(left, right, spare, gap)
}

test "each row has the model's counts at close quarters" {
  var rng = random.new(each(0..20))
  compare_with_model(brawler(edit rng), brawler(edit rng), brawler(edit rng), close_quarters)
}

test "with a window, each row has the model's counts" {
  var rng = random.new(each(20..40))
  fighters = List.filled_by(3, _ => brawler(edit rng))
  compare_with_model(fighters[0], fighters[1], fighters[2], close_quarters, rng.between(2, 5))
}

test "it opens on the fighter who is on that side" {
  current = Bout { left: poke(60), right: dodge(), distance: 50 }
  designer = choosing(current, [current.right, current.left])
  expect bout_after(designer, "{list_key(each(Side.all))}\r") == current
}

test "long names that differ at the end can be told apart" {
  var rng = random.new(1)
  fighter = brawler(edit rng)
  sequences = [1, 2].map(n => fighter.sequence("monk_staff_flowing_combo_heavy_variant_0{n}"))
  current = Bout { left: sequences[0], right: sequences[1], distance: 100 }
  expect dialog_words(choosing(current, sequences).press("1"))
    .has("monk_staff_flowing_combo_heavy_variant_02 No opening")
}

test "every row can be chosen, and shows its counts and any name that there's room for" {
  var rng = random.new(each(0..2))
  width = each(80, 160)
  stem = each("n", "蹴").repeat(each(1, 22, 44, 120))
  fighters = List.filled_by(20, _ => brawler(edit rng))
  sequences = List.filled_by(fighters.size, row => fighters[row].sequence("{stem}{row}"))
  current = Bout { left: sequences[0], right: sequences[0], distance: close_quarters }
  var designer = choosing(current, sequences, width: width)

  // The counts and the dialog's border take up to 33 columns.
  has_room = tui.display_width("{stem}19") + 33 <= width
  for row, fighter in fighters {
    findings = counts(fighters[0], fighter, close_quarters)
    expected: Text = if has_room { "{stem}{row} {findings}" } else { "… {findings}" }
    lines = dialog_words(designer.press(if row == 0 { "2" } else { down }))
    expect lines.any(line => line.contains(expected))
    expect bout_after(designer, "\r") == Bout { ..current, right: sequences[row] }
  }
}

test "at any distance, each row has the model's findings for its own side" {
  var rng = random.new(each(0..10))
  fighters = List.filled_by(3, _ => brawler(edit rng))
  sequences = List.filled_by(fighters.size, row => fighters[row].sequence("row-{row}"))
  current = Bout { left: sequences[0], right: sequences[1], distance: close_quarters }
  side = each(Side.all)
  lines = dialog_words(choosing(current, sequences).press("m{list_key(side)}"))
  for row, fighter in fighters {
    rows = if side is :left { strips(fighter, fighters[1]) } else { strips(fighters[0], fighter) }
    expect lines.has("row-{row} {list_entry(rows)}")
  }
}

test "a long list of distances is cut short, and leaves room for the names" {
  name = each("hop", "monk_staff_flowing_combo_heavy_01")
  library = moves_file.parse("""
    stance guard
    move stand
      frames 1
        vulnerable 0 0 1 1
    move hop
      frames 1 step 1000
        strike 0 0 1 1
    sequence post from guard
      play stand
    sequence {name} from guard
      play{" hop".repeat(30)}
    """)

  current = Bout { left: library.sequences[0], right: library.sequences[0], distance: 0 }
  lines = dialog_words(choosing(current, library.sequences).press("m2"))
  expect lines.any(line => line.starts_with("{name} Open at 1001, 2001, ") and line.ends_with("…"))
  expect lines.has("post No opening")
}

test "two names that are cut to look the same can be told apart" {
  names = [1, 2].map(level => "monk_staff_heavy_overhead_counter_charged_level_{level}")
  file = moves_file.sample + names.map(name => "sequence {name} from guard\nplay jab\n").join("")
  var designer = Sitting(chart_of(file, "flowing-staff", "jab", 150, 5))
  first = dialog_rows(designer.press("2{down.repeat(5)}"))
  expect first.count(row => row.ends_with("… Only tight openings, 2 trades")) == 2
  expect first.has(names[0]) and not first.has(names[1])
  second = dialog_rows(designer.press(down))
  expect second.has(names[1]) and not second.has(names[0])
}

test "the selected name is whole in its row, or else below the list" {
  set_time_limit(120s)
  scope = each(Scope.all)
  width = each(80, 101)

  // The second list is long enough to scroll.
  count = each(2, 16)
  var rng = random.new(count)
  fighters = List.filled_by(count, _ => brawler(edit rng))
  name_width = each(2..=150)
  piece = ["n", "蹴", "kick-"][name_width % 3]
  stem = piece.repeat((name_width - 2) / tui.display_width(piece))
  names = List.filled_by(count, row => stem + row.zero_pad(name_width - tui.display_width(stem)))
  sequences = List.filled_by(count, row => fighters[row].sequence(names[row]))
  short = fighters[0].sequence("s")
  current = Bout { left: short, right: short, distance: close_quarters }
  var designer = choosing(current, [short] + sequences, width: width)
  expect below_list(designer.press(if scope is :any_distance { "m2" } else { "2" })) == ""
  for name in names {
    screen = designer.press(down)
    is_in_row = dialog_rows(screen).any(row => row.starts_with("{name} "))
    expect below_list(screen) == if is_in_row { "" } else { name }
  }
}

// Only a name has no space in it.
fn below_list(screen: [Text]) -> Text {
  dialog_rows(screen).filter(row => not row.has(' ')).join("")
}
