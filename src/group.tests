// Compares the whole tree with the slow model.
import ./model { Report, model_tallies, real_survey }

fn collect(group: Group, path: List<Text>, edit tallies: Map<List<Text>, Tally>) {
  expect not tallies.has(path)
  tallies[path] = group.tally
  children = group.children()
  if group.level is :product | :version | :office {
    expect children.sum(child => child.tally.machines) == group.tally.machines
    expect children.sum(child => child.tally.behind) == group.tally.behind
  }

  for child in children { collect(child.value, path + [child.label], edit tallies) }
}

fn real_tallies(reports: [Report]) -> Map<List<Text>, Tally> {
  var tallies = Map<List<Text>, Tally>()
  collect(Group.company(real_survey(reports)), [], edit tallies)
  tallies
}

test "every group's counts match the model" (reports: List<Report>) {
  expect real_tallies(reports) == model_tallies(reports)
}

test "reordering or repeating rows changes no count" (reports: List<Report>) {
  expect real_tallies(reports.reversed() + reports) == real_tallies(reports)
}
