// The dialog that chooses a fighter's sequence. It shows what each choice would leave open, so one
// look compares every reply.
import extra/term_ui as ui
import extra/tui
import ./band { Band, is_opening }
import ./bout { Bout }
import ./palette { Side, muted }
import ./report
import ./sequence { Sequence }

type Choice { name: Text, bout: Bout, findings: Text }
  // A row's findings are about the bout that choosing it starts.
  claim @findings == findings_for(@bout)

pub type Picker { side: Side, choices: List<Choice>, selected: Size }

pub type Answer = undecided | canceled | chosen(Bout)

const min_width = 60

// The border, the padding, the gap between the columns and the scrollbar.
const trim_width = 7

const columns = [
  ui.TableColumn { title: "Sequence" },
  ui.TableColumn { title: "At this distance", width: :fit },
]

fn findings_for(bout: Bout) -> Text {
  claim result.starts_with("No opening") == every offset: Int { not is_opening(bout, offset) }

  report.counts(Band.new(bout))
}

pub fn Picker.new(side: Side, current: Bout, sequences: [Frozen<Sequence>]) -> Picker {
  // Each row puts its sequence on this side, and keeps the opponent and the distance.
  claim result.choices.size == sequences.size
  claim every row, choice in result.choices {
    choice.name == sequences[row].name
      and choice.bout.left == (if side is :left { sequences[row] } else { current.left })
      and choice.bout.right == (if side is :right { sequences[row] } else { current.right })
      and choice.bout.distance == current.distance
  }

  choices = sequences.map(sequence => {
    bout = match side {
      :left => Bout { ..current, left: sequence }
      :right => Bout { ..current, right: sequence }
    }

    Choice { name: sequence.name, bout, findings: findings_for(bout) }
  })

  current_name = if side is :left { current.left.name } else { current.right.name }
  selected = choices.find_where(choice => choice.name == current_name)
    else panic("both fighters come from the file")
  Picker { side, choices, selected }
}

// Fits every name, since two may differ only at the end. A narrower screen cuts the names short.
fn Picker.width(self) -> Int {
  var names = 0, findings = columns[1].title.size
  for choice in @choices {
    names = max(names, tui.display_width(choice.name))
    findings = max(findings, choice.findings.size)
  }

  max(min_width, names + findings + trim_width)
}

pub fn Picker.show(edit self) -> Answer {
  var answer = Answer.undecided
  ui.dialog("picker", "{@side.title} fighter", width: :fixed(@width()), () => {
    @selected = ui.table_list(
      "choices",
      columns,
      @choices.size,
      @selected,
      height: :at_most(14),
      (row, column) => ui.label(
        if column == 0 { @choices[row].name } else { @choices[row].findings }
      ),
    )

    ui.label("↑↓ select  Enter choose  Esc cancel", style: muted)
    if ui.is_pressed(:enter) { answer = :chosen(@choices[@selected].bout) }
    if ui.is_pressed(:escape) or ui.is_pressed(:char('q')) { answer = :canceled }
  })

  answer
}
