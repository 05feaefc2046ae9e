// The list that chooses a fighter's sequence. It shows what each choice would leave open, so one
// look compares every reply.
import extra/term_ui as ui
import extra/tui
import ./band { Band, Window, has_only_tight_openings, is_opening }
import ./bout { Bout }
import ./distance_map { DistanceMap, is_ever_open }
import ./palette { Side, muted }
import ./report
import ./sequence { Sequence }

// What the findings cover: the chart's distance, or all of them in a list opened from the map.
pub table Scope | title: Str {
  this_distance | "At this distance"
  any_distance  | "At any distance"
}

type Choice { name: Text, bout: Bout, scope: Scope, window: Window, findings: Text }
  // A row's findings are about the bout that choosing it starts.
  claim @findings == findings_for(@bout, @scope, @window)

pub type Picker { side: Side, scope: Scope, choices: List<Choice>, selected: Size, widths: Widths }

fn findings_for(bout: Bout, scope: Scope, window: Window) -> Text {
  claim if scope is :this_distance {
    result.starts_with("No opening") == every offset: Int { not is_opening(bout, offset) }
  }

  claim if scope is :this_distance {
    result.starts_with("Only tight openings") == has_only_tight_openings(bout, window)
  }

  claim if scope is :any_distance { result.starts_with("Open at") == is_ever_open(bout) }

  match scope {
    :this_distance => report.counts(Band.new(bout), window)
    :any_distance => report.worst_distances(DistanceMap.new(bout))
  }
}

pub fn Picker.new(
  side: Side,
  current: Bout,
  sequences: [Frozen<Sequence>],
  scope: Scope,
  window: Window,
) -> Picker {
  // Each row puts its sequence on this side, and keeps the opponent and the distance.
  claim result.choices.size == sequences.size and result.scope == scope
  claim every row, choice in result.choices {
    choice.name == sequences[row].name
      and choice.bout.left == (if side is :left { sequences[row] } else { current.left })
      and choice.bout.right == (if side is :right { sequences[row] } else { current.right })
      and choice.bout.distance == current.distance
      and choice.scope == scope
      and choice.window == window
  }

  choices = sequences.map(sequence => {
    bout = match side {
      :left => Bout { ..current, left: sequence }
      :right => Bout { ..current, right: sequence }
    }

    Choice { name: sequence.name, bout, scope, window, findings: findings_for(bout, scope, window) }
  })

  current_name = if side is :left { current.left.name } else { current.right.name }
  selected = choices.find_where(choice => choice.name == current_name)
    else panic("both fighters come from the file")
  Picker { side, scope, selected, widths: Widths.new(scope, choices), choices }
}

pub fn Picker.title(self) -> Text { "{@side.title} fighter" }

pub fn Picker.width(self) -> Size { @widths.for_dialog() }

// Returns the bout to chart, once the designer has chosen one.
pub fn Picker.show(edit self) -> Bout? {
  ui.with_size(height: :fit, (row_width, _) => {
    name_room = @show_table(@widths.for_findings(row_width))

    // Two names may differ only at the end, so the selected one is repeated if its row cuts it.
    name = @choices[@selected].name
    if name_room is some(room) and tui.display_width(name) > room { ui.text(name) }
  })

  ui.label("↑↓ select  Enter choose  Esc cancel", style: muted)
  if ui.is_pressed(:enter) { @choices[@selected].bout } else { none }
}

// Returns the room that was left for the names, or none if no row is in sight. That depends on the
// findings shown so far and on whether there's a scrollbar, so only a cell can tell.
fn Picker.show_table(edit self, max_findings_width: Size) -> Size? {
  columns = [
    ui.TableColumn { title: "Sequence" },
    ui.TableColumn { title: @scope.title, width: :at_most(max_findings_width) },
  ]

  var name_room: Size? = none
  @selected = ui.table_list(
    "choices",
    columns,
    @choices.size,
    @selected,
    height: :at_most(14),
    (row, column) => if column == 0 {
      ui.with_size(height: :fixed(1), (room, _) => {
        name_room = room
        ui.label(@choices[row].name)
      })
    } else {
      ui.label(@choices[row].findings)
    },
  )

  name_room
}

// The widths of the longest name and the longest findings, which decide how a row is shared:
//
//   │ sealed-staff  No opening, 3 trades┃ │
//
// The dialog asks for room to show both whole. On a screen that's too narrow for that, the findings
// are cut first, down to `min_findings_width`. The names get the rest, and so are cut after that.
type Widths { names: Size, findings: Size }

const gap_width = 2
const scrollbar_width = 1
const sides_width = 4  // A border and a space, at each end.
const min_dialog_width = 60

// This holds any counts, so only a list of distances is ever cut.
const min_findings_width = 40

fn Widths.new(scope: Scope, choices: [Choice]) -> Widths {
  var names = 0, findings = scope.title.size
  for choice in choices {
    names = max(names, tui.display_width(choice.name))
    findings = max(findings, choice.findings.size)
  }

  Widths { names, findings }
}

fn Widths.for_dialog(self) -> Size {
  max(@names + gap_width + @findings + scrollbar_width + sides_width, min_dialog_width)
}

// Returns the most that the findings may take of a row between the dialog's sides.
fn Widths.for_findings(self, row_width: Size) -> Size {
  max(row_width - @names - gap_width - scrollbar_width, min_findings_width)
}
