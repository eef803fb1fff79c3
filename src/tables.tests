// Opens every page by its keys, and compares the rows that are drawn with the slow model.
import ./model {
  Computer, Office, Release, Report, Title, counted_of, model_path, model_tallies, real_survey,
  shown_for,
}
import ./screens { Screen, down, squeezed }

fn rows_of(screen: Screen) -> List<Text> { screen.sections()[2][1..] }

fn status_of(copies: [Report]) -> Str {
  if copies[0].title.oldest is none { return "unassigned" }
  if copies.any(report => report.is_behind()) { return "behind" }
  if copies.any(report => report.is_unreadable()) { "unreadable" } else { "supported" }
}

// A group as the model has it. `path` holds its label, after those of the groups above it.
data Expected { path: List<Text>, tally: Tally, inside: List<Report> }

fn Expected.label(self) -> Text { @path[@path.size - 1] }

fn Expected.level(self) -> group.Level { group.Level.all[@path.size] }

fn Expected.is_assigned(self) -> Bool { not @path[0].starts_with("Unassigned") }

fn Expected.position(self) -> (Text, Int, Text) {
  if @level() is :version {
    return ("", counted_of(@inside).rank() else Int.max_value(), "")
  }

  (if @is_assigned() { "" } else { @path[0] }, -@tally.behind, @label())
}

fn Expected.row_start(self) -> Text {
  if @level() is :machine {
    return "{@label()} 2026-03-0{@inside[0].day} {status_of(@inside)}"
  }

  counts = if @is_assigned() { " {@tally.behind} {@tally.unreadable}" } else { "" }
  counted = counted_of(@inside)
  line = if @level() is :version and counted.line() is some(own) { " {own}" } else { "" }
  status = if @level() is :version | :office { " {long_status(counted)}" } else { "" }
  "{@label()}{line} {@tally.machines}{counts}{status}"
}

fn long_status(report: Report) -> Text {
  if report.is_behind() { return "behind, needs {needs_label(report)}" }
  if report.is_above_lines() { "supported, newer than every line" } else { status_of([report]) }
}

fn needs_label(report: Report) -> Text {
  report.needs().map(tenths => "{tenths / 10}.{tenths % 10}") else ""
}

fn check_groups(screen: Screen, path: [Text], groups: [Expected]) {
  children = groups
    .filter(one => one.path.size == path.size + 1 and one.path[..path.size] == path)
    .sorted_by(child => child.position())
  rows = rows_of(screen)
  expect rows.size == children.size

  var urgent = List<Text>()
  for at, child in children {
    expect rows[at].starts_with(child.row_start())
    if child.level() is :version | :office { expect rows[at] == child.row_start() }
    if child.tally.behind > 0 or not child.is_assigned() { urgent.push(rows[at]) }
    check_names(screen.after(down.repeat(at) + "n"), child.inside)
    opened = screen.after(down.repeat(at) + "\r")
    if child.level() is :machine {
      holdings = groups.filter(one => one.level() is :machine and one.label() == child.label())
      check_inventory(opened, holdings.flat_map(one => one.inside))
    } else {
      check_groups(opened, child.path, groups)
    }
  }

  expect rows_of(screen.after("b")) == urgent
}

fn check_names(screen: Screen, inside: [Report]) {
  by_title = inside.group_by(report => report.title)
  rows = rows_of(screen)
  expect rows.size == by_title.size
  for title, own in by_title {
    machines = Set.of(own.map(report => report.computer)).size
    expect rows.any(row => row.starts_with("{title.raw} {machines} "))
  }
}

fn check_inventory(screen: Screen, own: [Report]) {
  flag = if own.any(report => report.is_behind()) { "flagged" } else { "not flagged" }
  expect screen.sections()[1].last() == "Latest inventory 2026-03-0{own[0].day}: {flag}"
  rows = rows_of(screen)
  expect rows.sorted() == own.map(report => inventory_row(report)).sorted()

  // The name and reason below the table are those of the selected row.
  last = rows.size - 1
  expect rows[last].starts_with(screen.after(down.repeat(last)).sections()[3][0])
}

fn inventory_row(report: Report) -> Text {
  cells = if report.title.oldest is not none {
    "{report.title.product} {report.release.raw} {needs_label(report)}"
  } else {
    "{report.release.raw}"
  }

  squeezed("{report.title.raw} {cells} {status_of([report])}")
}

fn check_screens(reports: [Report], office: Office? = none) {
  current = shown_for(office, reports)
  groups = model_tallies(current).map((path, tally) => Expected {
    path,
    tally,
    inside: current.filter(report => model_path(report, current)[..path.size] == path),
  })

  top = Screen.of(real_survey(reports, office), size: (140, 32))
  total = groups[0].tally
  unassigned = Set.of(current.map(report => report.title)).count(title => title.oldest is none)
  var heading: List<Text> = [
    "Installed Software Inventory{scanned(current)}",
    "Machines {total.machines} Flagged {total.behind} Unreadable {total.unreadable} Unassigned names {unassigned}",
  ]
  if office is some(one) { heading.insert(1, "Office: {one.label.upper_ascii()}") }
  expect top.sections()[0] == heading
  check_names(top.after("u"), current.filter(report => report.title.oldest is none))
  check_groups(top, [], groups)
}

fn scanned(current: [Report]) -> Text {
  days = current.map(report => report.day)
  (some(first), some(last)) = (days.min(), days.max()) else return ""
  " scanned 2026-03-0{first} to 2026-03-0{last}"
}

// This many rows fit on the screen without scrolling.
type Reports = List<Report> where it.size <= 16

test "every page shows the model's rows, in its order" (reports: Reports) {
  set_time_limit(120s)
  check_screens(reports)

  // With one date no report is superseded, so the groups are fuller.
  check_screens(reports.map(report => Report { ..report, day: 1 }))
}

test "every page of one office shows the model's rows" (reports: Reports, office: Office) {
  set_time_limit(120s)
  check_screens(reports, office)
}

// Generated reports seldom put several machines in one version and office.
test "machines that share a version and an office each get their own row" {
  releases = Computer.all.map(_ => each(Release.blank, :older, :newest))
  check_screens(Computer.all.flat_map(computer => {
    day = Int(computer) + 1
    [
      Report { computer, office: :oslo, day, title: :firefox, release: releases[Int(computer)] },
      Report { computer, office: :oslo, day, title: :acrobat, release: :newest },
    ]
  }))
}

test "every mix of three copies of a product with lines is counted as the model says" {
  check_screens([Title.java, :runtime, :java].map(title => Report {
    computer: :pc1,
    office: :oslo,
    day: 1,
    title,
    release: each(Release.ancient, :older, :exact, :newest, :blank),
  }))
}
