// The dialog that chooses a fighter's sequence. It shows what each choice would leave open, so one
// look compares every reply.
import extra/term_ui as ui
import extra/tui
import ./band { Band, Window, has_only_tight_openings, is_opening }
import ./bout { Bout }
import ./distance_map { DistanceMap, is_ever_open }
import ./palette { Side, muted }
import ./report
import ./sequence { Sequence }

// What the findings cover: the chart's distance, or all of them in a list opened from the map.
pub table Scope | title: Str {
  this_distance | "At this distance"
  any_distance  | "At any distance"
}

type Choice { name: Text, bout: Bout, scope: Scope, window: Window, findings: Text }
  // A row's findings are about the bout that choosing it starts.
  claim @findings == findings_for(@bout, @scope, @window)

pub type Picker { side: Side, scope: Scope, choices: List<Choice>, selected: Size }

const min_width = 60

// The gap between the columns and the scrollbar, and then those with the border and the padding.
const table_trim_width = 3
const trim_width = table_trim_width + 4

// Findings up to this wide, which include any counts, are never cut short to make room for names.
const min_findings_width = 40

fn findings_for(bout: Bout, scope: Scope, window: Window) -> Text {
  claim if scope is :this_distance {
    result.starts_with("No opening") == every offset: Int { not is_opening(bout, offset) }
  }

  claim if scope is :this_distance {
    result.starts_with("Only tight openings") == has_only_tight_openings(bout, window)
  }

  claim if scope is :any_distance { result.starts_with("Open at") == is_ever_open(bout) }

  match scope {
    :this_distance => report.counts(Band.new(bout), window)
    :any_distance => report.worst_distances(DistanceMap.new(bout))
  }
}

pub fn Picker.new(
  side: Side,
  current: Bout,
  sequences: [Frozen<Sequence>],
  scope: Scope = :this_distance,
  window: Window = 1,
) -> Picker {
  // Each row puts its sequence on this side, and keeps the opponent and the distance.
  claim result.choices.size == sequences.size and result.scope == scope
  claim every row, choice in result.choices {
    choice.name == sequences[row].name
      and choice.bout.left == (if side is :left { sequences[row] } else { current.left })
      and choice.bout.right == (if side is :right { sequences[row] } else { current.right })
      and choice.bout.distance == current.distance
      and choice.scope == scope
      and choice.window == window
  }

  choices = sequences.map(sequence => {
    bout = match side {
      :left => Bout { ..current, left: sequence }
      :right => Bout { ..current, right: sequence }
    }

    Choice { name: sequence.name, bout, scope, window, findings: findings_for(bout, scope, window) }
  })

  current_name = if side is :left { current.left.name } else { current.right.name }
  selected = choices.find_where(choice => choice.name == current_name)
    else panic("both fighters come from the file")
  Picker { side, scope, choices, selected }
}

// Returns the room that the longest name needs, and the longest findings.
fn Picker.widths(self) -> (Int, Int) {
  var names = 0, findings = @scope.title.size
  for choice in @choices {
    names = max(names, tui.display_width(choice.name))
    findings = max(findings, choice.findings.size)
  }

  (names, findings)
}

// Fits every name, since two may differ only at the end. A narrower screen cuts long lists of
// distances short, and then the names.
pub fn Picker.width(self) -> Size {
  (names, findings) = @widths()
  max(min_width, names + findings + trim_width)
}

pub fn Picker.title(self) -> Text { "{@side.title} fighter" }

// Returns the bout to chart, once the designer has chosen one.
pub fn Picker.show(edit self) -> Bout? {
  (names, _) = @widths()
  ui.with_size(height: :fit, (columns, _) => {
    @show_choices(max(columns - names - table_trim_width, min_findings_width))
  })

  ui.label("↑↓ select  Enter choose  Esc cancel", style: muted)
  if ui.is_pressed(:enter) { @choices[@selected].bout } else { none }
}

fn Picker.show_choices(edit self, findings_width: Size) {
  columns = [
    ui.TableColumn { title: "Sequence" },
    ui.TableColumn { title: @scope.title, width: :at_most(findings_width) },
  ]

  // The names get the room that the findings in sight and any scrollbar leave, so a cell is asked.
  var name_room: Size? = none
  @selected = ui.table_list(
    "choices",
    columns,
    @choices.size,
    @selected,
    height: :at_most(14),
    (row, column) => if column == 0 {
      ui.with_size(height: :fixed(1), (room, _) => {
        name_room = room
        ui.label(@choices[row].name)
      })
    } else {
      ui.label(@choices[row].findings)
    },
  )

  name = @choices[@selected].name
  if name_room is some(room) and tui.display_width(name) > room { ui.text(name) }
}
