// Draws the rows of a page.
import extra/term_ui as ui
import extra/tui { Style }
import ./folding { Folded }
import ./group { Group, Tally }
import ./install { Install, Naming, Standing }
import ./machine { Holding }
import ./page { Page }

// Returns the row that's now selected.
pub fn show(shown: Page) -> Size {
  match shown.rows.value {
    :groups([]) | :names([]) | :installs([]) => {
      ui.label("Nothing to show.")
      ui.spacer()
      0
    }
    :groups(groups) if groups[0].level is :machine => machine_table(groups, shown.selected)
    :groups(groups) => {
      var chosen = shown.selected
      ui.with_size((width, _) => { chosen = group_table(groups, shown.selected, width) })
      chosen
    }
    :names(names) => name_table(names, shown.selected)
    :installs(installs) => install_table(installs, shown.selected)
  }
}

pub table style_for(standing: Standing) -> Style {
  :behind     => Style { color: :red, bold: true }
  :unreadable => Style { color: :yellow }
  :supported  => Style {}
  :unassigned => Style { color: :magenta }
}

fn count_column(title: Str) -> ui.TableColumn {
  ui.TableColumn { title, width: :fit, align: :right }
}

fn count_cell(count: Int, style: Style = Style {}) {
  ui.label(
    count.with_commas(),
    style: if count == 0 { Style { dim: true } } else { style },
    align: :right,
  )
}

type GroupColumn = label | line | machines | behind | unreadable | remark

// Remarks about lines are long, so they get the room that the labels don't need, and they wrap.
fn group_table(groups: [Frozen<Group>], selected: Size, width: Size) -> Size {
  level = groups[0].level
  has_lines = level is not :publisher
    and groups[0].section is :assigned
    and groups.any(child => child.example().naming.lines() is not none)
  shown = GroupColumn.all.filter(column => column is not :line or (has_lines and level is :version))
  columns = shown.map(column => match column {
    :label if has_lines => ui.TableColumn { title: level.title, width: :at_most(width / 3) }
    :label => ui.TableColumn { title: level.title }
    :line => ui.TableColumn { title: "Line", width: :fit }
    :machines => count_column("Machines")
    :behind => count_column("Behind")
    :unreadable => count_column("Unreadable")
    :remark => ui.TableColumn { title: "" }
  })

  ui.table_list("groups", columns, groups.size, selected, takes_focus: false, (row, column) => {
    child = groups[row]
    is_assigned = child.section is :assigned
    match shown[column] {
      :label =>
        ui.label(child.label, style: if is_assigned { Style {} } else { style_for(:unassigned) })
      :line => ui.label(child.example().line()?.label() else "")
      :machines => count_cell(child.tally.machines)
      :behind | :unreadable if not is_assigned => ui.label("")
      :behind => count_cell(child.tally.behind, style_for(:behind))
      :unreadable => count_cell(child.tally.unreadable, style_for(:unreadable))
      :remark if has_lines => ui.text(remark(child.value))
      :remark => ui.label(remark(child.value))
    }
  })
}

fn remark(child: Group) -> Text {
  example = child.example()
  match child.level {
    :company | :publisher => if child.section is :assigned { share_bar(child.tally) } else { "" }
    :product if example.naming.lines() is some(lines) =>
      "{share_bar(child.tally)} lines {lines.all.map(one => one.line.label()).join(", ")}"
    :product if child.section is :assigned =>
      "{share_bar(child.tally)} needs {needed(example.value)}"
    :product => folding.reason(example.naming.value)
    :version | :office if example.standing is :behind => "behind, needs {needed(example.value)}"
    :version | :office if example.is_above_every_line() => "supported, newer than every line"
    :version | :office => example.standing.name
    :machine => panic("machines have a table of their own")
  }
}

fn needed(one: Install) -> Text { one.needed()?.label() else "" }

// Shows the share that's behind. It rounds up, so that one machine in thousands still shows.
fn share_bar(tally: Tally) -> Text {
  filled = (tally.behind * bar_width).ceil_div(tally.machines)
  "■".repeat(filled) + "·".repeat(bar_width - filled)
}

const bar_width = 10

fn machine_table(groups: [Frozen<Group>], selected: Size) -> Size {
  columns = [
    ui.TableColumn { title: "Machine" },
    ui.TableColumn { title: "Scanned", width: :fixed(11) },
    ui.TableColumn { title: "Status", width: :fixed(11) },
    ui.TableColumn { title: "Versions installed" },
  ]
  ui.table_list("machines", columns, groups.size, selected, takes_focus: false, (row, column) => {
    member = groups[row].members[0]
    standing = member.holding().standing()
    match column {
      0 => ui.label(member.machine.name)
      1 => ui.label("{member.machine.date}")
      2 => ui.label(standing.name, style: style_for(standing))
      // With lines, a machine can well have a copy of each.
      _ if member.holding().counted.naming.lines() is not none =>
        ui.text(installed_versions(member.holding()))
      else => ui.label(installed_versions(member.holding()))
    }
  })
}

// The version that the machine counts under comes first.
fn installed_versions(holding: Holding) -> Text {
  var labels: List<Text> = [holding.counted.version_label()]
  for one in holding.installs { labels.push_unique(one.version_label()) }
  labels.join(", ")
}

fn name_table(names: [Folded], selected: Size) -> Size {
  columns = [
    ui.TableColumn { title: "Raw name", width: :at_most(48) },
    count_column("Machines"),
    ui.TableColumn { title: "Reason" },
  ]
  chosen = ui.table_list(
    "names",
    columns,
    names.size,
    selected,
    takes_focus: false,
    (row, column) => {
      folded = names[row]
      match column {
        0 => ui.label(folded.naming.raw)
        1 => count_cell(folded.machines)
        else => ui.label(folding.reason(folded.naming.value))
      }
    },
  )

  name_details(names[chosen].naming.value)
  versions = names[chosen].versions.map(written => "\"{written}\"")
  ui.label("Versions as reported: {versions.join(", ")}")
  chosen
}

fn install_table(installs: [Frozen<Install>], selected: Size) -> Size {
  columns = [
    ui.TableColumn { title: "Raw name", width: :weighted(2) },
    ui.TableColumn { title: "Product" },
    ui.TableColumn { title: "Version", width: :at_most(26) },
    ui.TableColumn { title: "Needs", width: :at_most(18) },
    ui.TableColumn { title: "Status", width: :fit },
  ]
  chosen = ui.table_list(
    "installs",
    columns,
    installs.size,
    selected,
    takes_focus: false,
    (row, column) => {
      one = installs[row]
      match column {
        0 => ui.label(one.naming.raw)
        1 => ui.label(one.naming.product()?.name else "")
        2 => ui.label(one.written_version)
        3 => ui.label(needed(one.value))
        else => ui.label(one.standing.name, style: style_for(one.standing))
      }
    },
  )

  name_details(installs[chosen].naming.value)
  chosen
}

// A row has no room for a whole reason.
fn name_details(naming: Naming) {
  ui.separator()
  ui.text(naming.raw, style: Style { bold: true })
  ui.text("Reason: {folding.reason(naming)}")
}
