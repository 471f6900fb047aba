// An office with the standard questions, at several points in Ann's year.
import test_tabs { BrowserTab }
import server/scenarios { TestClient }
import ../../share/answer { Answer }
import ../../share/entry { Entry }
import ../answers
import ../clients { ClientFile }
import ../people
import ../questions
import ./accounts { invited, new_preparer }
import ./client_calls { give, own_item, upload }
import ./preparer_calls { close_year, judge }

// Pat is a preparer, and isn't an admin.
pub data Season { pat: TestClient, ann: TestClient, ann_id: Text }

// Ann has said only that she's married in 2026.
pub fn early_season() -> Season {
  (pat, (ann, ann_id)) = (new_preparer("pat"), invited("ann"))
  pat.send(Server.questions.add_standard())
  give(ann, "status", "Married")
  Season { pat, ann, ann_id }
}

// Ann has given all 14 of her answers, and none is checked.
pub fn unchecked_season() -> Season {
  season = early_season()
  given: [(Str, Entry)] = [
    ("spouse", "Sam Lee"), ("employed", "Yes"), ("rental", "Yes"), ("rent", "18400"),
  ]

  for (id, entry) in given { give(season.ann, id, entry) }
  upload(season.ann, "w2", "acme.pdf")
  for id in [
    "moved", "dependents", "freelance", "invested", "mortgage", "repairs", "charity", "estimated",
  ] {
    give(season.ann, id, "No")
  }

  season
}

// Pat has checked all 14. Ann's gift of $50 was checked too, before she retired it.
pub fn ready_season(has_retired_gift: Bool = true) -> Season {
  season = unchecked_season()
  Season { pat, ann, ann_id } = season
  if has_retired_gift {
    give(ann, "charity", "Yes")
    give(ann, "given", "50")
    judge(pat, ann_id, "given", :checked)
    give(ann, "charity", "No")
  }

  for item in ann.send(Server.answers.mine()).items {
    judge(pat, ann_id, item.question.id, :checked)
  }

  season
}

// For 2026, Ann is closed, Bo is closed unfinished, Cy is open, and Di is closed and disabled.
pub fn late_season() -> Season {
  season = ready_season()
  ((_, bo_id), (cy, _), (_, di_id)) = (invited("bo"), invited("cy"), invited("di"))
  give(cy, "moved", "No")
  for id in [season.ann_id, bo_id, di_id] { close_year(season.pat, id) }
  season.pat.send(Server.people.set_disabled(di_id, true))
  season
}

pub fn Season.file(self) -> ClientFile { @pat.send(Server.clients.file(@ann_id)) }

pub fn Season.review_tab(self) -> BrowserTab { @pat.open_tab("/clients/{@ann_id}") }

pub fn Season.w2_path(self) -> Text {
  "/files/{@ann_id}/{own_item(@ann, "w2").answer.files()[0].id}"
}

pub fn Season.saved_answer(self, id: Str) -> Answer {
  sheet = @file().sheet
  (sheet.applying + sheet.retired).first_where(it => it.question.id == id)?.answer
    else panic("it isn't on the sheet")
}

// Who has checked each answer that applies, as its history tells.
pub fn Season.checkers(self) -> List<Text> {
  @file().sheet.applying.map(item => {
    item.answer.history
      .filter_map(it => if it.what is :reviewed(name, :checked) { some(copy name) } else { none })
      .join(" ")
  })
}
