// A slow model of the tree for small_catalog and a Java with lines, which is written from the
// spec's words.
import ./fixtures { java_rows, row, small_catalog, survey_of }
import ./fleet
import ./group { Tally }
import ./survey { Survey }

// Versions are in tenths here, and an `oldest` of none means that the name is unassigned.
pub table Title | raw: Str                       | publisher: Str          | product: Str     | oldest: Int? {
  firefox       | "Firefox"                      | "Mozilla"               | "Firefox"        | 1150
  german        | "Mozilla Firefox ESR (x64 de)" | "Mozilla"               | "Firefox"        | 1150
  chinese       | "火狐"                         | "Mozilla"               | "Firefox"        | 1150
  mail          | "Thunderbird"                  | "Mozilla"               | "Thunderbird"    | 1020
  acrobat       | "ACROBAT READER"               | "Adobe"                 | "Acrobat Reader" | 236
  java          | "Java"                         | "Oracle"                | "Java"           | 235
  runtime       | "Java 115 (x64)"               | "Oracle"                | "Java"           | 235
  reader        | "Reader"                       | "Unassigned: ambiguous" | "Reader"         | none
  mystery       | "Mystery"                      | "Unassigned: unknown"   | "Mystery"        | none
}

pub fn Title.has_lines(self) -> Bool { @product == "Java" }

// Each line, and its oldest supported version in tenths. So 23.5 is supported though 115.0 isn't,
// 102.0 is between the lines, and 120.1 is above them.
const lines: List<(Int, Int)> = [(23, 235), (110, 1102), (115, 1151)]

pub table Release | raw: Str  | label: Str   | tenths: Int? {
  ancient         | "23,5"    | "23.5"       | 235
  older           | "v102"    | "102.0"      | 1020
  exact           | "115.0.0" | "115.0"      | 1150
  short           | "115"     | "115.0"      | 1150
  updated         | "115u2"   | "115.0 (2)"  | 1150
  patched         | "115.0a"  | "115.0a"     | 1150
  newest          | "120.1"   | "120.1"      | 1201
  blank           | ""        | "unreadable" | none
}

pub type Computer = pc1 | pc2 | pc3

pub table Office | label: Str {
  oslo           | "oslo"
  san_jose       | "san jose"
}

// How a row writes the space in its office.
pub table Space | raw: Str {
  ordinary      | " "
  no_break      | "\u{a0}"
  double        | "  "
}

pub type Day = Int where 1 <= it <= 3

pub data Report {
  computer: Computer,
  office: Office,
  day: Day,
  title: Title,
  release: Release,
  space: Space = :ordinary,
}

fn Report.is_java_update(self) -> Bool { @release is :updated and @title.product == "Java" }

fn Report.label(self) -> Str {
  if @is_java_update() { "115.0.2" } else { @release.label }
}

// A newer version has a higher rank. Within a tenth, a third number outranks a patch, and that
// outranks a suffix.
pub fn Report.rank(self) -> Int? {
  within = match @release {
    :updated if @is_java_update() => 3
    :patched => 2
    :updated => 1
    else => 0
  }

  (try @release.tenths) * 4 + within
}

pub fn Report.line(self) -> Int? {
  major = (try @release.tenths) / 10
  if @title.has_lines() and lines.any(line => line.0 == major) { major } else { none }
}

pub fn Report.is_above_lines(self) -> Bool {
  @title.has_lines() and @release.tenths is some(tenths) and lines.all(line => line.0 < tenths / 10)
}

pub fn Report.needs(self) -> Int? {
  if not @title.has_lines() { return @title.oldest }
  major = (try @release.tenths) / 10
  own = lines.first_where(line => line.0 == major)
  (own else lines.first_where(line => line.0 > major) else lines.last())?.1
}

pub fn Report.is_behind(self) -> Bool {
  tenths = @release.tenths else return false
  if @title.has_lines() and @line() is none { return not @is_above_lines() }
  @needs() is some(needed) and tenths < needed
}

pub fn Report.is_unreadable(self) -> Bool { @title.oldest is not none and @release.tenths is none }

// The oldest that's behind, or else one that can't be read, or else the oldest.
pub fn counted_of(copies: [Report]) -> Report {
  behind = copies.filter(other => other.is_behind())
  (if behind.is_empty() { copies } else { behind }).sorted_by(other => other.rank() else 0)[0]
}

// The labels of the groups that a report belongs in, from its publisher to its machine.
pub fn model_path(report: Report, current: [Report]) -> List<Text> {
  own = current.filter(other => other.computer == report.computer)
  counted = counted_of(own.filter(other => other.title.product == report.title.product))
  offices = Office.all.filter(office => own.any(other => other.office == office))
  [
    report.title.publisher,
    report.title.product,
    counted.label(),
    offices.map(office => office.label).join(" + "),
    report.computer.name,
  ]
}

pub fn latest_of(reports: [Report]) -> List<Report> {
  reports.filter(
    report => not reports.any(other => other.computer == report.computer and other.day > report.day)
  )
}

// The latest inventories of the machines that are now in the office.
pub fn shown_for(office: Office?, reports: [Report]) -> List<Report> {
  current = latest_of(reports)
  if office is none { return current }
  current.filter(
    report => current.any(other => other.computer == report.computer and other.office == office)
  )
}

pub fn model_tallies(reports: [Report]) -> Map<List<Text>, Tally> {
  current = latest_of(reports)
  var tallies = Map<List<Text>, Tally>()
  tallies[List<Text>()] = Tally { machines: 0, behind: 0, unreadable: 0 }
  for depth in 0..=5 {
    for path, inside in current.group_by(report => model_path(report, current)[..depth].list()) {
      machines = inside.group_by(report => report.computer).values()
      tallies[path] = Tally {
        machines: machines.size,
        behind: machines.count(own => own.any(report => report.is_behind())),
        unreadable: machines.count(
          own => own.any(report => report.is_unreadable())
            and not own.any(report => report.is_behind())
        ),
      }
    }
  }

  tallies
}

pub fn real_survey(reports: [Report], office: Office? = none) -> Survey {
  rows = reports.map(
    report => row(
      report.computer.name,
      report.office.label.replace(" ", report.space.raw),
      report.day,
      report.title.raw,
      report.release.raw,
    )
  )
  known = small_catalog(java_rows([("115", "115.1"), ("23", "23.5"), ("110", "110.2")]))
  wanted = if office is some(one) { fleet.Office.named(one.label.upper_ascii()) } else { none }
  survey_of(rows, known, wanted)
}
