// What the weekly page says. A week runs from Monday to Sunday.
import time { Date }
import ./diary { Diary }
import ./spelling
import ./word { Word }

pub data UnaidedWord {
  borrowed: Text,
  dictionary_form: Text,
  // The days on which she typed it, from 0 for Monday.
  days: List<Int>,
  // Whether she had never typed it unaided before this week.
  is_new: Bool,
}

pub data Week {
  unaided: List<UnaidedWord>,
  // Borrowed words that she missed, and hasn't typed unaided since.
  missed: List<Text>,
  pages: Size,
}

fn days_in_week(dates: [Date], monday: Date) -> List<Int> {
  dates.map(date => time.days_between(monday, date)).filter(day => 0 <= day < 7).sorted()
}

spec fn was_unaided(word: Word, monday: Date) -> Bool {
  any date in word.progress.unaided_days { 0 <= time.days_between(monday, date) <= 6 }
}

pub fn Week.new(diary: Diary, monday: Date) -> Week {
  claim every listed in result.unaided {
    any word in diary.words {
      word.borrowed == listed.borrowed
        and word.dictionary_form == listed.dictionary_form
        and was_unaided(word, monday)
    }
  }

  var unaided = List<UnaidedWord>(), missed = List<Text>()
  for word in diary.words {
    days = days_in_week(word.progress.unaided_days.keys(), monday)
    last_miss = days_in_week(word.progress.missed_days.keys(), monday).last()

    // When both fall on one day the miss came second, since nothing is unaided after a miss.
    if last_miss is some(miss) and days.all(day => day <= miss) {
      missed.push_unique(word.borrowed)
    } else if not days.is_empty() {
      is_new = not word.progress.unaided_days.any(date => date.is_before(monday))
      unaided.push(UnaidedWord {
        borrowed: word.borrowed,
        dictionary_form: word.dictionary_form,
        days,
        is_new,
      })
    }
  }

  unaided.sort_by(word => (not word.is_new, spelling.key(word.dictionary_form)))
  Week { unaided, missed, pages: days_in_week(diary.pages.keys(), monday).size }
}
