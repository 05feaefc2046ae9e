// What the screen shows, and what each key does.
import extra/term_ui as ui
import extra/tui { Run, Style }
import ./app { App }
import ./area_list { AreaList }
import ./band { Window }
import ./bout { Bout }
import ./dialog { Dialog }
import ./findings
import ./map_rows
import ./palette { Side, muted, verdict_color }
import ./picker { Picker, Scope }
import ./report
import ./sequence { Sequence }
import ./stage { Scene }
import ./survey { Survey, starts_from }
import ./timeline

// How far the keys that move faster go.
const long_step = 10

const key_hints = "←→ cursor  a d slide  ↑↓ distance  + - zoom  1 2 fighters  m map  ? more  q quit"
const map_key_hints = "↑↓ select  n p openings  w widest  Enter chart it  Esc back  ? more  q quit"

pub data Screen {
  app: App,
  sequences: List<Frozen<Sequence>>,
  // While there's one, its map is shown in place of the chart.
  survey: Survey? = none,
  dialog: Dialog? = none,
}

pub fn show(edit screen: Screen) {
  ui.with_size((columns, _) => {
    if screen.survey is some(survey) {
      map(survey, screen.app.window, columns)
      screen.handle_map_keys()
    } else {
      chart(screen.app, columns)
      screen.handle_chart_keys(columns)
    }
  })

  screen.handle_common_keys()
  screen.show_dialog()
}

fn Screen.swap(edit self) {
  @app.swap()
  @follow_fighters()
}

fn Screen.choose(edit self, bout: Bout) {
  @app.choose(bout)
  @follow_fighters()
}

fn Screen.follow_fighters(edit self) {
  claim if @survey is some(survey) { starts_from(survey, @app.bout()) }

  if @survey is not none { @survey = Survey.new(@app.bout()) }
}

fn Screen.open_picker(edit self, side: Side) {
  scope: Scope = if @survey is none { :this_distance } else { :any_distance }
  @dialog = :picker(Picker.new(side, @app.bout(), @sequences, scope, @app.window))
}

fn Screen.open_findings(edit self) {
  lines = if @survey is some(survey) {
    report.map_findings(survey, @app.window)
  } else {
    report.chart_findings(@app)
  }

  @dialog = :findings(lines)
}

fn Screen.show_dialog(edit self) {
  edit open = @dialog else return
  match open.show() {
    :undecided => return
    :closed => {}
    :chosen(bout) => @choose(bout)
  }

  @dialog = none
}

fn chart(app: App, columns: Size) {
  header(app.bout(), "distance {app.bout().distance}")
  fighters(app, columns)
  ui.canvas(height: :fixed(timeline.height), (edit canvas) => timeline.draw(edit canvas, app))
  ui.styled_text(timeline.legend(), wraps: false)
  outcome_style = Style { color: verdict_color(app.verdict()), bold: true }
  findings.line(report.outcome(app), columns, outcome_style)
  findings.line(report.openings(app.band, app.window), columns)
  ui.label(key_hints, style: muted)
}

fn map(survey: Survey, window: Window, columns: Size) {
  header(survey.map.bout, "every distance")
  ui.canvas((edit canvas) => map_rows.draw(edit canvas, survey))
  ui.styled_text(timeline.legend(), wraps: false)
  for index, line in report.map_findings(survey, window) {
    findings.line(line, columns, Style { bold: index == 0 })
  }

  ui.label(map_key_hints, style: muted)
}

fn header(bout: Bout, title: Str) {
  ui.row(gap: 2, () => {
    fighter_title(:left, bout.left, :left)
    ui.label(title, style: Style { bold: true })
    fighter_title(:right, bout.right, :right)
  })
}

fn fighter_title(side: Side, sequence: Sequence, align: ui.Align) {
  runs: List<Run> = [
    Run { text: "{side.title}: {sequence.name}", style: Style { color: side.color, bold: true } },
    Run { text: ", {sequence.length.with_noun("frame")}", style: muted },
  ]

  ui.styled_text(runs, wraps: false, align: align, width: :fill)
}

fn fighters(app: App, columns: Int) {
  bout = app.bout()
  scene = Scene.at_cursor(app)
  list_width = area_list.width_for(bout, columns)
  ui.row(height: :fill, gap: 1, () => {
    if list_width is some(width) { AreaList.new(:left, bout, scene).show(width) }
    ui.canvas((edit canvas) => stage.draw(edit canvas, bout, scene))
    if list_width is some(width) { AreaList.new(:right, bout, scene).show(width) }
  })
}

fn Screen.handle_chart_keys(edit self, columns: Int) {
  if ui.is_pressed(:left) { @app.move_cursor(-1) }
  if ui.is_pressed(:right) { @app.move_cursor(1) }
  if ui.is_pressed(:left, mods: :shift) { @app.move_cursor(-long_step) }
  if ui.is_pressed(:right, mods: :shift) { @app.move_cursor(long_step) }
  if ui.is_pressed(:enter) { @app.follow_first_hit() }
  if ui.is_pressed(:char('a')) { @app.slide(-1) }
  if ui.is_pressed(:char('d')) { @app.slide(1) }
  if ui.is_pressed(:char('A')) { @app.slide(-long_step) }
  if ui.is_pressed(:char('D')) { @app.slide(long_step) }
  if ui.is_pressed(:char('n')) { @app.next_opening() }
  if ui.is_pressed(:char('p')) { @app.previous_opening() }
  if ui.is_pressed(:up) { @app.change_distance(1) }
  if ui.is_pressed(:down) { @app.change_distance(-1) }
  if ui.is_pressed(:page_up) { @app.change_distance(long_step) }
  if ui.is_pressed(:page_down) { @app.change_distance(-long_step) }
  if ui.is_pressed(:char('+')) or ui.is_pressed(:char('=')) { @app.zoom_in(columns) }
  if ui.is_pressed(:char('-')) { @app.zoom_out(columns) }
  if ui.is_pressed(:char('0')) { @app.zoom_to_fit() }
  if ui.is_pressed(:char('m')) { @survey = Survey.new(@app.bout()) }
}

fn Screen.handle_map_keys(edit self) {
  edit survey = @survey else return
  if ui.is_pressed(:up) { survey.move(1) }
  if ui.is_pressed(:down) { survey.move(-1) }
  if ui.is_pressed(:page_up) { survey.move(long_step) }
  if ui.is_pressed(:page_down) { survey.move(-long_step) }
  if ui.is_pressed(:char('n')) { survey.next_opening() }
  if ui.is_pressed(:char('p')) { survey.previous_opening() }
  if ui.is_pressed(:char('w')) { survey.select_widest() }
  if ui.is_pressed(:enter) {
    @app.choose(survey.selected_bout())
    @survey = none
  }

  if ui.is_pressed(:escape) or ui.is_pressed(:char('m')) { @survey = none }
}

fn Screen.handle_common_keys(edit self) {
  if ui.is_pressed(:char('s')) { @swap() }
  if ui.is_pressed(:char('1')) { @open_picker(:left) }
  if ui.is_pressed(:char('2')) { @open_picker(:right) }
  if ui.is_pressed(:char('?')) { @dialog = :help }
  if ui.is_pressed(:char('f')) { @open_findings() }
  if ui.is_pressed(:char('q')) { ui.quit() }
}
