// Draws the rows of a page.
import extra/term_ui as ui
import extra/tui { Style }
import ./folding { Folded }
import ./group { Group, Tally }
import ./install { Install, Naming, Standing }
import ./machine { Holding }
import ./page { Page }

// Returns the row that's now selected.
pub fn show(shown: Page) -> Size {
  match shown.rows.value {
    :groups([]) | :names([]) | :installs([]) => {
      ui.label("Nothing to show.")
      ui.spacer()
      0
    }
    :groups(groups) if groups[0].level is :machine => machine_table(groups, shown.selected)
    :groups(groups) => {
      var chosen = shown.selected
      ui.with_size((width, _) => { chosen = group_table(groups, shown.selected, width) })
      chosen
    }
    :names(names) => name_table(names, shown.selected)
    :installs(installs) => install_table(installs, shown.selected)
  }
}

pub table style_for(standing: Standing) -> Style {
  :behind     => Style { color: :red, bold: true }
  :unreadable => Style { color: :yellow }
  :supported  => Style {}
  :unassigned => Style { color: :magenta }
}

fn count_column(title: Str) -> ui.TableColumn {
  ui.TableColumn { title, width: :fit, align: :right }
}

fn count_cell(count: Int, style: Style = Style {}) {
  ui.label(
    count.with_commas(),
    style: if count == 0 { Style { dim: true } } else { style },
    align: :right,
  )
}

// What becomes of a text that's too long for its cell.
type Overflow = cut | wrapped

fn text_cell(text: Str, overflow: Overflow) {
  match overflow {
    :cut => ui.label(text)
    :wrapped => ui.text(text)
  }
}

// All that release lines change in the shape of a table of groups or machines.
data Layout { has_narrow_labels: Bool, has_line_column: Bool, last_column: Overflow }

// With lines the last column is long, since it can list them all, or a machine's copy of each. So
// it wraps, and in a table of groups it gets the room that the labels don't need.
fn Layout.of(groups: [Frozen<Group>]) -> Layout {
  if has_lines(groups) {
    Layout {
      has_narrow_labels: true,
      has_line_column: groups[0].level is :version,
      last_column: :wrapped,
    }
  } else {
    Layout { has_narrow_labels: false, has_line_column: false, last_column: :cut }
  }
}

fn has_lines(groups: [Frozen<Group>]) -> Bool {
  if groups[0].section is not :assigned { return false }
  one_per_product = match groups[0].level {
    :company | :publisher => return false
    :product => groups
    :version | :office | :machine => groups[..1]
  }

  one_per_product.any(child => child.example().naming.lines() is not none)
}

type GroupColumn = label | line | machines | behind | unreadable | remark

fn group_table(groups: [Frozen<Group>], selected: Size, width: Size) -> Size {
  layout = Layout.of(groups)
  label_width: ui.Length = if layout.has_narrow_labels { :at_most(width / 3) } else { :fill }
  shown = GroupColumn.all.filter(column => column is not :line or layout.has_line_column)
  columns = shown.map(column => match column {
    :label => ui.TableColumn { title: groups[0].level.title, width: label_width }
    :line => ui.TableColumn { title: "Line", width: :fit }
    :machines => count_column("Machines")
    :behind => count_column("Behind")
    :unreadable => count_column("Unreadable")
    :remark => ui.TableColumn { title: "" }
  })

  ui.table_list("groups", columns, groups.size, selected, takes_focus: false, (row, column) => {
    child = groups[row]
    is_assigned = child.section is :assigned
    match shown[column] {
      :label =>
        ui.label(child.label, style: if is_assigned { Style {} } else { style_for(:unassigned) })
      :line => ui.label(child.example().line()?.label() else "")
      :machines => count_cell(child.tally.machines)
      :behind | :unreadable if not is_assigned => ui.label("")
      :behind => count_cell(child.tally.behind, style_for(:behind))
      :unreadable => count_cell(child.tally.unreadable, style_for(:unreadable))
      :remark => text_cell(remark(child.value), layout.last_column)
    }
  })
}

fn remark(child: Group) -> Text {
  example = child.example()
  match child.level {
    :company | :publisher => if child.section is :assigned { share_bar(child.tally) } else { "" }
    :product if example.naming.lines() is some(lines) =>
      "{share_bar(child.tally)} lines {lines.all.map(one => one.line.label()).join(", ")}"
    :product if child.section is :assigned =>
      "{share_bar(child.tally)} needs {needed(example.value)}"
    :product => folding.reason(example.naming.value)
    :version | :office if example.standing is :behind => "behind, needs {needed(example.value)}"
    :version | :office if example.is_above_every_line() => "supported, newer than every line"
    :version | :office => example.standing.name
    :machine => panic("machines have a table of their own")
  }
}

fn needed(one: Install) -> Text { one.needed()?.label() else "" }

// Shows the share that's behind. It rounds up, so that one machine in thousands still shows.
fn share_bar(tally: Tally) -> Text {
  filled = (tally.behind * bar_width).ceil_div(tally.machines)
  "■".repeat(filled) + "·".repeat(bar_width - filled)
}

const bar_width = 10

type MachineColumn = machine | scanned | status | versions

fn machine_table(groups: [Frozen<Group>], selected: Size) -> Size {
  layout = Layout.of(groups)
  columns = MachineColumn.all.map(column => match column {
    :machine => ui.TableColumn { title: "Machine" }
    :scanned => ui.TableColumn { title: "Scanned", width: :fixed(11) }
    :status => ui.TableColumn { title: "Status", width: :fixed(11) }
    :versions => ui.TableColumn { title: "Versions installed" }
  })

  ui.table_list("machines", columns, groups.size, selected, takes_focus: false, (row, column) => {
    member = groups[row].members[0]
    standing = member.holding().standing()
    match MachineColumn.all[column] {
      :machine => ui.label(member.machine.name)
      :scanned => ui.label("{member.machine.date}")
      :status => ui.label(standing.name, style: style_for(standing))
      :versions => text_cell(installed_versions(member.holding()), layout.last_column)
    }
  })
}

// The version that the machine counts under comes first.
fn installed_versions(holding: Holding) -> Text {
  var labels: List<Text> = [holding.counted.version_label()]
  for one in holding.installs { labels.push_unique(one.version_label()) }
  labels.join(", ")
}

type NameColumn = raw_name | machines | reason

fn name_table(names: [Folded], selected: Size) -> Size {
  columns = NameColumn.all.map(column => match column {
    :raw_name => ui.TableColumn { title: "Raw name", width: :at_most(48) }
    :machines => count_column("Machines")
    :reason => ui.TableColumn { title: "Reason" }
  })

  chosen = ui.table_list(
    "names",
    columns,
    names.size,
    selected,
    takes_focus: false,
    (row, column) => {
      folded = names[row]
      match NameColumn.all[column] {
        :raw_name => ui.label(folded.naming.raw)
        :machines => count_cell(folded.machines)
        :reason => ui.label(folding.reason(folded.naming.value))
      }
    },
  )

  name_details(names[chosen].naming.value)
  versions = names[chosen].versions.map(written => "\"{written}\"")
  ui.label("Versions as reported: {versions.join(", ")}")
  chosen
}

type InstallColumn = raw_name | product | version | needs | status

fn install_table(installs: [Frozen<Install>], selected: Size) -> Size {
  columns = InstallColumn.all.map(column => match column {
    :raw_name => ui.TableColumn { title: "Raw name", width: :weighted(2) }
    :product => ui.TableColumn { title: "Product" }
    :version => ui.TableColumn { title: "Version", width: :at_most(26) }
    :needs => ui.TableColumn { title: "Needs", width: :at_most(18) }
    :status => ui.TableColumn { title: "Status", width: :fit }
  })

  chosen = ui.table_list(
    "installs",
    columns,
    installs.size,
    selected,
    takes_focus: false,
    (row, column) => {
      one = installs[row]
      match InstallColumn.all[column] {
        :raw_name => ui.label(one.naming.raw)
        :product => ui.label(one.naming.product()?.name else "")
        :version => ui.label(one.written_version)
        :needs => ui.label(needed(one.value))
        :status => ui.label(one.standing.name, style: style_for(one.standing))
      }
    },
  )

  name_details(installs[chosen].naming.value)
  chosen
}

// A row has no room for a whole reason.
fn name_details(naming: Naming) {
  ui.separator()
  ui.text(naming.raw, style: Style { bold: true })
  ui.text("Reason: {folding.reason(naming)}")
}
