// Shows the player's skeleton beside the real one.
import vectors { Vec3, vec3 }
import extra/term_ui as ui
import extra/tui { Color, Frame, Run, Style }
import ./app { Turn }
import ./block { Cell }
import ./bones { rolled }
import ./egg { Egg, half_length, radius }
import ./game { Game }
import ./palette { accent, muted }
import ./plot { Plot }
import ./tags { Letter, cells_with, letter_char }
import ./verdict { Finding, Verdict }

const finding_columns = 20
const wrong = Style { color: :numbered(196), background: palette.darkness, bold: true }

// Neighboring bones that have no tag differ in shade, so that they can be told apart.
const untagged_shades: [u8; 3] = [253, 245, 249]

pub fn show(game: Game, verdict: Verdict, turn: Turn) {
  ui.label(
    "Egg {game.egg.number} held a {game.egg.species.title}. Score: {verdict.score()} of 100",
    style: accent,
    align: :center,
  )
  ui.label(summary(verdict), align: :center)
  ui.row(height: :fill, () => {
    picture("Your skeleton", (edit frame) => draw_tags(edit frame, game, verdict, turn))
    picture("The real one", (edit frame) => draw_bones(edit frame, game.egg.value, verdict, turn))
  })

  ui.with_size(height: :fit, (columns, _) => {
    for row in verdict.findings.chunks(max(columns / finding_columns, 1)) {
      ui.styled_text(row.flat_map(finding => finding_runs(finding)), wraps: false)
    }
  })
}

fn summary(verdict: Verdict) -> Text {
  found = verdict.findings.count(finding => finding.letter is not none)
  mistakes = verdict.wrong_count()
  correct = verdict.matches.size - mistakes
  cost = if mistakes > 0 { ", 1 point off each" } else { "" }
  "Bones found: {found} of {verdict.findings.size}   Correct matches: {correct}   Wrong (×): {mistakes}{cost}"
}

fn picture(title: Str, draw: fn(edit Frame)) {
  ui.column(width: :fill, () => {
    ui.label(title, style: muted, align: :center)
    ui.canvas(draw)
  })
}

fn finding_runs(finding: Finding) -> List<Run> {
  details = "{"{finding.percent}%".pad_start(4)} {finding.name}".pad_end(finding_columns - 1)
  letter = finding.letter else return [Run { text: " {details}", style: muted }]
  [Run { text: "{letter_char(letter)}", style: palette.tag_style(letter) }, Run { text: details }]
}

// Where a cell is seen, once the dinosaur has been stood upright and then turned.
fn viewed(cell: Cell, egg: Egg, turn: Turn) -> Vec3<F64> {
  upright = rolled(cell.position(), -egg.roll)
  angle = F64(turn.around).to_radians()
  (sin, cos) = (angle.sin(), angle.cos())
  turned = vec3(upright.x * cos + upright.z * sin, upright.y, upright.z * cos - upright.x * sin)
  rolled(turned, F64(turn.over).to_radians())
}

// It has room for the egg however that's turned, and is as large as can be while it's level.
fn plot_for(frame: Frame, turn: Turn) -> Plot {
  upended = (F64(turn.around).to_radians().sin() * F64(turn.over).to_radians().sin()).abs()
  Plot.new(frame, half_length, radius + (half_length - radius) * upended)
}

fn draw_tags(edit frame: Frame, game: Game, verdict: Verdict, turn: Turn) {
  egg = game.egg.value
  var plot = plot_for(frame, turn), mistakes = List<Vec3<F64>>()
  for each in verdict.matches {
    (from, to) = (viewed(each.link.from, egg, turn), viewed(each.link.to, egg, turn))
    if each.is_correct {
      plot.line(from, to, 0.5, palette.letter_color(each.link.letter))
    } else {
      plot.line(from, to, 0.0, palette.faint)
      mistakes.push(from.mix(to, 0.5))
    }
  }

  for cell, letter in game.tags {
    plot.disc(viewed(cell, egg, turn), 1.0, palette.letter_color(letter))
  }

  plot.draw(edit frame)
  labels = Set.of(game.tags.values()).map(letter => {
    Label { letter, point: viewed(middlemost(cells_with(game.tags, letter)), egg, turn) }
  })

  write_labels(edit frame, plot, labels)

  // These come last, so that no letter hides one.
  for mistake in mistakes {
    (column, row) = plot.character_at(mistake)
    frame.put(column, row, "×", wrong)
  }
}

// Each bone has the color of the letter that traced it, and that letter on it.
fn draw_bones(edit frame: Frame, egg: Egg, verdict: Verdict, turn: Turn) {
  var plot = plot_for(frame, turn), labels = List<Label>()
  for index, bone in egg.bones {
    var color: Color = :numbered(untagged_shades[index % untagged_shades.size])
    if verdict.findings[index].letter is some(letter) {
      color = palette.letter_color(letter)
      labels.push(Label { letter, point: viewed(middlemost(bone.cells.keys()), egg, turn) })
    }

    for cell in bone.cells { plot.disc(viewed(cell, egg, turn), 0.6, color) }
  }

  plot.draw(edit frame)
  write_labels(edit frame, plot, labels)
}

// A letter to write on a picture, since several letters share each color.
data Label { letter: Letter, point: Vec3<F64> }

// A letter goes on this cell, to keep it from the joints, where letters would crowd.
fn middlemost(cells: [Cell]) -> Cell {
  var total = vec3(0.0, 0.0, 0.0)
  for cell in cells { total = total + cell.position() }
  center = total.scale(1.0 / F64(cells.size))
  cells.min_by(cell => (cell.position() - center).length()) else panic("there are no cells")
}

// Where two fall on one character, the earlier in the alphabet shows.
fn write_labels(edit frame: Frame, plot: Plot, labels: [Label]) {
  for label in labels.sorted_by(each => -each.letter) {
    (column, row) = plot.character_at(label.point)
    frame.put(column, row, "{letter_char(label.letter)}", palette.tag_style(label.letter))
  }
}
