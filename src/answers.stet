// A client's own checklist, and their answers to it.
import calls { Edit, Seen }
import server/backend { Tx, User }
import ../share/answer { Answer, Value }
import ../share/entry { Entry, entry_for }
import ../share/progress { Progress }
import ../share/question { Question }
import ../share/year { Year }
import ./access
import ./folder { Folder }
import ./folder_rules
import ./last_year
import ./parsing
import ./roles { Role }
import ./sheet { Item, Sheet }
import ./state { State }
import ./tally

pub data OwnChecklist {
  client_id: Text,
  years: List<Year>,
  year: Year,
  closed_at: Moment?,
  items: List<Item>,
  progress: Progress,
  retired_count: Int,

  // The answers from the year before, by question id.
  earlier: Map<Text, Value>,
}

export query mine(user: User, db: State, year: Year? = none) -> OwnChecklist {
  // A client is sent the questions that apply, with their answers, and a count of what's retired.
  spec years = db.years_of(user.id)
  spec wanted = year else years.current
  spec saved = db.saved_folder(user.id, wanted)
  spec questions = db.checklist_of(user.id, wanted)
  claim succeeds == (user.role < Role.preparer.rank() and years.first <= wanted <= years.current)
  claim if succeeds {
    result.year == wanted
      and result.items.map(item => item.question) == sheet.asked(questions, saved)
      and result.retired_count == sheet.set_aside(questions, saved).size
      and result.progress == tally.progress(questions, saved)
  }

  // Each answer is as it's saved, but for its past, which has any notes that were taken back.
  claim if succeeds {
    every item in result.items {
      whole = saved.answer(item.question.id)
      item.answer == Answer {
        ..whole,
        history: [],
        replied_to: none,
        last_decision: none,
        replaced_words: none,
      } and sheet.is_true_to(Item { ..item, answer: whole }, questions, saved)
    }
  }

  // An earlier answer is their own, from the year before, and is for a question that they're asked.
  claim if succeeds {
    every id, value in result.earlier {
      Year.of(wanted - 1) is some(last)
        and db.saved_folder(user.id, last).answer(id).value == value
        and sheet.asked(questions, saved).any(question => {
          question.id == id
            and last_year.may_show(
              question,
              db.checklist_of(user.id, last),
              db.saved_folder(user.id, last),
            )
        })
    }
  }

  shown = db.year_to_show(user.id, year)
  folder = access.own_folder(db, user, shown)
  checklist = db.checklist_of(user.id, shown)
  Sheet { applying, retired } = Sheet(checklist, folder)
  OwnChecklist {
    client_id: user.id,
    years: db.years_of(user.id).all(),
    year: shown,
    closed_at: db.closings.get((user.id, shown))?.stamp.at,
    items: applying.map(item => Item { ..item, answer: item.answer.for_client() }),
    progress: tally.progress(checklist, folder),
    retired_count: retired.size,
    earlier: match Year.of(shown - 1) {
      none => Map()
      some(last) => last_year.answers(
        db.checklist_of(user.id, last),
        access.own_folder(db, user, last),
        applying,
      )
    },
  }
}

export mutation save(
  user: User,
  edit db: State,
  edit tx: Tx,
  year: Year,
  seen: Seen<Question>,
  entry: Edit<Entry>,
) -> Entry {
  claim if succeeds { (old db).is_open(user.id, year) }

  // What's saved is what the client entered, as it's read for the question that they saw.
  claim if succeeds {
    any Edit<Entry>.over returned typed {
      any parsing.read_value(asked, text) returned kept {
        asked == seen.value
          and text == typed
          and db.saved_folder(user.id, year).answer(seen.value.id).value == kept
          and entry_for(kept) == result
      }
    }
  }

  // A correction goes to the preparer, with no note, and isn't owed.
  claim if succeeds {
    after = db.saved_folder(user.id, year).answer(seen.value.id)
    after.value == (old db).saved_folder(user.id, year).answer(seen.value.id).value
      or after.status() == :to_check
  }

  // The proofs of the store's rules need this.
  claim if succeeds {
    db.folders.differs_only_at(old db.folders, (user.id, year))
      and folder_rules.new_dates_are_in_range(
        (old db).saved_folder(user.id, year),
        db.saved_folder(user.id, year),
      )
  }

  var folder = access.own_open_folder(db, user, year)
  question = question_as_seen(db, folder, seen)
  saved = folder.answer(question.id).value
  if saved is some(:files(_)) {
    fail calls.invalid("You've added a file here. Remove it if you'd rather answer in words.")
  }

  value = parsing.read_value(question, entry.over(entry_for(saved)))
  folder.set_value(db.checklist, question, value, tx.now)
  db.put_own_folder(user, year, folder)
  entry_for(value)
}

// Refuses an answer to a question that has retired, or been reworded, since the client read it.
pub fn question_as_seen(db: State, folder: Folder, seen: Seen<Question>) -> Question {
  folder.check_applies(db.checklist, seen.value.id)
  question = db.checklist.get(seen.value.id) else panic("a question that applies exists")
  seen.check_unchanged(
    question,
    "Your preparer has just changed that question. Please read it again.",
  )
  question
}
