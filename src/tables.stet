// Draws the rows of a page.
import extra/term_ui as ui
import extra/tui { Style }
import ./folding { Folded }
import ./group { Group }
import ./install { Standing }
import ./page { Page }

// Returns the row that's now selected.
pub fn show(shown: Page) -> Size {
  match shown.rows.value {
    :groups([]) | :names([]) => {
      ui.label("Nothing to show.")
      ui.spacer()
      0
    }
    :groups(groups) => group_table(groups, shown.selected)
    :names(names) => name_table(names, shown.selected)
  }
}

table style_for(standing: Standing) -> Style {
  :behind     => Style { color: :red, bold: true }
  :unreadable => Style { color: :yellow }
  :supported  => Style {}
  :unassigned => Style { color: :magenta }
}

fn count_column(title: Str) -> ui.TableColumn {
  ui.TableColumn { title, width: :fit, align: :right }
}

fn count_cell(count: Int, style: Style = Style {}) {
  ui.label(
    count.with_commas(),
    style: if count == 0 { Style { dim: true } } else { style },
    align: :right,
  )
}

fn group_table(groups: [Frozen<Group>], selected: Size) -> Size {
  columns = [
    ui.TableColumn { title: groups[0].level.title },
    count_column("Machines"),
    count_column("Behind"),
    count_column("Unreadable"),
    ui.TableColumn { title: "" },
  ]
  ui.table_list("groups", columns, groups.size, selected, (row, column) => {
    child = groups[row]
    is_assigned = child.section is :assigned
    match column {
      0 => ui.label(child.label, style: if is_assigned { Style {} } else { style_for(:unassigned) })
      1 => count_cell(child.tally.machines)
      2 | 3 if not is_assigned => ui.label("")
      2 => count_cell(child.tally.behind, style_for(:behind))
      3 => count_cell(child.tally.unreadable, style_for(:unreadable))
      else => ui.label(remark(child.value))
    }
  })
}

fn remark(child: Group) -> Text {
  example = child.example()
  match child.level {
    :version => example.standing.name
    :machine => {
      versions = child.members[0].holding().installs.map(one => one.version_label())
      "{example.standing.name}: {Set.of([example.version_label()] + versions).keys().join(", ")}"
    }
    _ if child.section is :assigned => share_bar(child.tally.behind, child.tally.machines)
    else => ""
  }
}

// This rounds up, so that one machine in thousands still shows.
fn share_bar(part: Int, whole: Int) -> Text {
  filled = (part * bar_width).ceil_div(whole)
  "■".repeat(filled) + "·".repeat(bar_width - filled)
}

const bar_width = 20

fn name_table(names: [Folded], selected: Size) -> Size {
  columns = [
    ui.TableColumn { title: "Raw name" },
    count_column("Machines"),
    ui.TableColumn { title: "Reason" },
  ]
  chosen = ui.table_list("names", columns, names.size, selected, (row, column) => {
    folded = names[row]
    match column {
      0 => ui.label(folded.naming.raw)
      1 => count_cell(folded.machines)
      else => ui.label(folding.reason(folded.naming.value))
    }
  })

  name_details(names[chosen])
  chosen
}

// A row has no room for a whole reason.
fn name_details(folded: Folded) {
  ui.separator()
  ui.text(folded.naming.raw, style: Style { bold: true })
  ui.text("Reason: {folding.reason(folded.naming.value)}")
  ui.label("Versions as reported: {folded.versions.map(written => "\"{written}\"").join(", ")}")
}
