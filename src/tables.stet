// Draws the rows of a page.
import extra/term_ui as ui
import extra/tui { Style }
import ./browser { Page }
import ./group { Group }
import ./install { Install, Standing }

// Returns the row that's now selected.
pub fn show(page: Page) -> Size { group_table(page, page.rows.value) }

table style_for(standing: Standing) -> Style {
  :behind     => Style { color: :red, bold: true }
  :unreadable => Style { color: :yellow }
  :supported  => Style {}
  :unassigned => Style { color: :magenta }
}

fn count_column(title: Str) -> ui.TableColumn {
  ui.TableColumn { title, width: :fit, align: :right }
}

fn count_cell(count: Int, style: Style = Style {}) {
  ui.label(
    count.with_commas(),
    style: if count == 0 { Style { dim: true } } else { style },
    align: :right,
  )
}

fn group_table(page: Page, groups: [Frozen<Group>]) -> Size {
  level = page.group.level.below() else panic("a machine has no groups")
  columns = [
    ui.TableColumn { title: level.title },
    count_column("Machines"),
    count_column("Behind"),
    count_column("Unreadable"),
    ui.TableColumn { title: "" },
  ]
  ui.table_list("groups", columns, groups.size, page.selected, (row, column) => {
    child = groups[row]
    is_assigned = child.section is :assigned
    match column {
      0 => ui.label(child.label, style: if is_assigned { Style {} } else { style_for(:unassigned) })
      1 => count_cell(child.tally.machines)
      2 | 3 if not is_assigned => ui.label("")
      2 => count_cell(child.tally.behind, style_for(:behind))
      3 => count_cell(child.tally.unreadable, style_for(:unreadable))
      else => ui.label(remark(child.value))
    }
  })
}

fn remark(child: Group) -> Text {
  example = child.example()
  match child.level {
    :version => example.standing.name
    :machine => {
      versions = child.members[0].holding().installs.map(one => one.version_label())
      "{example.standing.name}: {Set.of([example.version_label()] + versions).keys().join(", ")}"
    }
    _ if child.section is :assigned => share_bar(child.tally.behind, child.tally.machines)
    else => ""
  }
}

// This rounds up, so that one machine in thousands still shows.
fn share_bar(part: Int, whole: Int) -> Text {
  filled = (part * bar_width).ceil_div(whole)
  "■".repeat(filled) + "·".repeat(bar_width - filled)
}

const bar_width = 20
