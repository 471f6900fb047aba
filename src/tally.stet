// Counts what a client still owes, and what's left to check.
import ../share/answer { Status }
import ../share/progress { Progress }
import ./checklist { Checklist }
import ./folder { Folder }

pub fn progress(checklist: Checklist, folder: Folder) -> Progress {
  claim result.unanswered == counted(checklist, folder, :unanswered)
  claim result.sent_back == counted(checklist, folder, :sent_back)
  claim result.to_check == counted(checklist, folder, :to_check)
  claim result.checked == counted(checklist, folder, :checked)

  // Nobody is called ready too soon, and nobody is held up by a question that doesn't apply.
  claim (result.stage() == :ready) == is_all_checked(checklist, folder)

  applying = folder.applying(checklist)
  var tally = Progress {}
  for question in checklist.questions {
    if not applying.has(question.id) { continue }
    match folder.answer(question.id).status() {
      :unanswered => tally.unanswered += 1
      :sent_back => tally.sent_back += 1
      :to_check => tally.to_check += 1
      :checked => tally.checked += 1
    }
  }

  tally
}

spec fn counted(checklist: Checklist, folder: Folder, status: Status) -> Int {
  applying = folder.applying(checklist)
  checklist.questions.count(it => applying.has(it.id) and folder.answer(it.id).status() == status)
}

spec fn is_all_checked(checklist: Checklist, folder: Folder) -> Bool {
  applying = folder.applying(checklist)
  (any question in checklist.questions { applying.has(question.id) })
    and every question in checklist.questions {
      if applying.has(question.id) { folder.answer(question.id).status() == :checked }
    }
}
