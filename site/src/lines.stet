// How a morning's lines are searched, put in order and named.
import locale
import text_search
import ../../share/names { without_spaces }
import ../../src/sheets { Line, Sheet }
import ./whose { Place }

pub data Household { key member_id: Text, member_name: Text, lines: List<Line> = [] }

// Any of a household's names finds all of it, and a blank search finds everyone.
pub fn households_found(sheet: Sheet, search: Str) -> List<Household> {
  households(in_order(sheet.lines.filter(line => is_found(sheet, line, search))))
}

fn is_found(sheet: Sheet, line: Line, search: Str) -> Bool {
  wanted = without_spaces(search)
  wanted.is_empty()
    or sheet.household_names[line.member_id].any(
      name => text_search.contains(without_spaces(name), wanted)
    )
}

// The lines have to be in order.
fn households(lines: [Line]) -> List<Household> {
  var found = List<Household>()
  for line in lines {
    if found.last()?.member_id != line.member_id {
      found.push(Household {
        member_id: line.member_id,
        member_name: line.comes_with else line.name,
      })
    }

    found[found.size - 1].lines.push(line)
  }

  found
}

pub fn in_order(take lines: List<Line>) -> List<Line> {
  whose.by_household(lines, it => Place {
    member_id: it.member_id,
    name: it.name,
    comes_with: it.comes_with,
  })
}

pub fn label_of(line: Line) -> Text { whose.label(line.name, line.comes_with, line.email) }

// As in "Ann and Dad (with Ann)".
pub fn labels_of(lines: [Line]) -> Text { locale.list(lines.map(line => label_of(line))) }
