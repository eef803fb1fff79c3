// Where the analyst is in the tree. This module knows nothing about the screen.
import ./folding
import ./group { Group }
import ./page { Page }
import ./survey { Survey }

// `above` holds the pages that led to the current one, from the top down.
pub type Browser { pub readonly current: Page, pub readonly above: List<Page> = [] }

pub fn Browser.new(surveyed: Survey) -> Browser {
  Browser { current: Page.below(Group.company(surveyed)) }
}

pub fn Browser.select(edit self, row: Size) { @current.selected = row }

pub fn Browser.descend(edit self) {
  child = @current.selected_group() else return
  if child.level is :machine {
    @open(Page.of_machine(child.members[0].machine.value))
  } else {
    @open(Page.below(child.value))
  }
}

pub fn Browser.open_names(edit self) {
  child = @current.selected_group() else return
  @open(Page.of_names("Raw names in {child.label}", folding.names_in(child.value)))
}

fn Browser.open(edit self, take next: Page) { @above.push(replace(edit @current, next)) }

pub fn Browser.go_back(edit self) {
  if @above.pop() is some(previous) { @current = previous }
}
