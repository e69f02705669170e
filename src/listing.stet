// What the dictionary already has for a borrowed word, as it's listed under the field on Gaps.
import extra/tui { Run }
import ./diary { Diary }
import ./meanings { meanings_of }
import ./page { Phrase }
import ./spelling
import ./styles

// A row of the screen, and the forms that start in it.
pub data Row { runs: List<Run>, forms: List<Phrase> = [] }

const heading = "Already in the dictionary:"
const separator = " · "

// Each word's forms. The Words screen keeps one borrowed word's meanings in this order too.
fn entries_for(diary: Diary, borrowed: Str) -> List<List<Phrase>> {
  claim result == diary.words
    .filter(word => spelling.is_same(word.borrowed, borrowed))
    .map(word => word.forms())

  meanings_of(diary.words, borrowed).map(meaning => diary.words[meaning].forms())
}

// `room` is how many rows the list may take.
pub fn rows(diary: Diary, borrowed: Str, columns: Size, room: Size) -> List<Row> {
  claim every row in result {
    every form in row.forms {
      any forms in entries_for(diary, borrowed) { forms.has(form) }
    }
  }

  claim result.size <= room
  claim if not diary.words.any(word => spelling.is_same(word.borrowed, borrowed)) {
    result.is_empty()
  }

  entries = entries_for(diary, borrowed)
  if entries.is_empty() or columns == 0 or room == 0 { return [] }
  var listed = tui.wrap([Run { text: heading }], columns).map(runs => Row { runs })
  for forms in entries { listed.append(wrap_entry(forms, columns)) }
  if listed.size > room {
    listed.truncate(room - 1)
    listed.push(Row { runs: [Run { text: "…" }] })
  }

  listed
}

fn wrap_entry(forms: [Phrase], columns: Size) -> List<Row> {
  claim every row in result {
    every form in row.forms { forms.has(form) }
  }

  line = Run { text: forms.join(separator), style: styles.answer }
  var wrapped = List<Row>(), next = 0

  // These count the bytes of the line.
  var next_start = 0, row_end = 0
  for runs in tui.wrap([line], columns) {
    var row = Row { runs }
    row_end += runs.sum(run => run.text.size)
    while next < forms.size and next_start < row_end {
      row.forms.push(forms[next])
      next_start += forms[next].size + separator.size
      next += 1
    }

    wrapped.push(row)
  }

  wrapped
}
