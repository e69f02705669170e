// What the dictionary already has for a borrowed word, as it's listed under the field on Gaps.
import extra/tui { Run }
import ./diary { Diary }
import ./page { Phrase }
import ./spelling
import ./styles

// `forms` are the ones that can be seen in `rows`.
pub data Listing { rows: List<List<Run>> = [], forms: List<Phrase> = [] }

// Each word's forms. The Words screen keeps one borrowed word's meanings in this order too.
fn entries_for(diary: Diary, borrowed: Str) -> List<List<Phrase>> {
  wanted = spelling.key(borrowed)
  diary.words.filter(word => spelling.key(word.borrowed) == wanted).map(word => word.forms())
}

pub fn Listing.new(diary: Diary, borrowed: Str) -> Listing {
  entries = entries_for(diary, borrowed)
  if entries.is_empty() { return Listing {} }
  var listing = Listing { rows: [[Run { text: "Already in the dictionary:" }]] }
  for forms in entries {
    listing.rows.push([Run { text: forms.join(" · "), style: styles.answer }])
    listing.forms.extend(forms)
  }

  listing
}
