// The dialog that chooses a fighter's sequence. It shows what each choice would leave open, so one
// look compares every reply.
import extra/term_ui as ui
import ./band { Band }
import ./bout { Bout }
import ./palette { Side, muted }
import ./report
import ./sequence { Sequence }

type Choice { name: Text, bout: Bout, findings: Text }

pub type Picker { side: Side, choices: List<Choice>, selected: Size }

pub type Answer = undecided | canceled | chosen(Bout)

const columns = [
  ui.TableColumn { title: "Sequence" },
  ui.TableColumn { title: "At this distance", width: :fit },
]

pub fn Picker.new(side: Side, current: Bout, sequences: [Frozen<Sequence>]) -> Picker {
  choices = sequences.map(sequence => {
    bout = match side {
      :left => Bout { ..current, left: sequence }
      :right => Bout { ..current, right: sequence }
    }

    Choice { name: sequence.name, bout, findings: report.counts(Band.new(bout)) }
  })

  current_name = if side is :left { current.left.name } else { current.right.name }
  selected = choices.find_where(choice => choice.name == current_name)
    else panic("both fighters come from the file")
  Picker { side, choices, selected }
}

pub fn Picker.show(edit self) -> Answer {
  var answer = Answer.undecided
  ui.dialog("picker", "{@side.title} fighter", width: :fixed(60), () => {
    @selected = ui.table_list(
      "choices",
      columns,
      @choices.size,
      @selected,
      height: :at_most(14),
      (row, column) => ui.label(
        if column == 0 { @choices[row].name } else { @choices[row].findings }
      ),
    )

    ui.label("↑↓ select  Enter choose  Esc cancel", style: muted)
    if ui.is_pressed(:enter) { answer = :chosen(@choices[@selected].bout) }
    if ui.is_pressed(:escape) or ui.is_pressed(:char('q')) { answer = :canceled }
  })

  answer
}
