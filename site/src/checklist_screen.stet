// A client's own checklist.
import icons { Icon }
import locale
import ../../share/answer { Status }
import ../../share/progress { Progress }
import ../../share/question { Question }
import ../../share/year { Year }
import ../../src/answers { OwnChecklist }
import ./answer_fields { AnswerField, ClosedAnswer, is_unsaved }
import ./layout { Shell }
import ./sheet_parts { ItemHeading, LastYearsAnswer, OwedCard, ProgressCard, Topics, YearLinks }

view ChecklistScreen() at "/checklist" in Shell {
  live checklist = await Server.answers.mine()

  <YearChecklist checklist={@checklist}/>
}

view PastChecklistScreen(year: Year) at "/checklist/{year}" in Shell {
  live checklist = await Server.answers.mine(year)

  <YearChecklist checklist={@checklist}/>
}

view YearChecklist(checklist: OwnChecklist) {
  live is_open = checklist.closed_at is none
  live unsaved = checklist.items.first_where(item => is_unsaved(item.question))?.question

  <title>"Your {checklist.year} checklist"</title>
  <main class="flow">
    (headline, advice) = match checklist.closed_at {
      none => summary(checklist.progress, @unsaved)
      some(at) => closed_summary(at)
    }
    <header>
      <hgroup>
        <p class="year">"Tax year {checklist.year}"</p><h1>{headline}</h1><p>{advice}</p>
      </hgroup>
    </header>
    <YearLinks years={checklist.years} shown={checklist.year} path="/checklist"/>
    if not checklist.items.is_empty() {
      <div class="sheet-layout">
        <aside class="stack">
          <ProgressCard
            progress={checklist.progress}
            to_check_label={label(:to_check, @is_open)}
            unanswered_label={label(:unanswered, @is_open)}
          />
          if @is_open {
            <OwedCard title="What we still need" items={checklist.items}/>
          }
          if checklist.retired_count > 0 {
            <p class="muted remark">
              <Icon name={icons.archive}/>
              reason = if @is_open { ", in case things change" } else { "" }
              "We've kept {checklist.retired_count.with_noun("answer that no longer applies", "answers that no longer apply")}{reason}."
            </p>
          }
        </aside>
        // With the key, nothing that was typed or begun for one year is left for the next.
        <div class="topics" key={checklist.year}>
          <Topics items={checklist.items}>
            view row(item) {
              <ItemHeading
                item={item}
                status_label={label(item.answer.status(), @is_open)}
                is_unsaved={is_unsaved(item.question)}
              />
              earlier = copy checklist.earlier.get(item.question.id)
              <LastYearsAnswer
                client_id={checklist.client_id}
                year={checklist.year}
                value={earlier}
              />
              if @is_open {
                <AnswerField
                  client_id={checklist.client_id}
                  year={checklist.year}
                  item={item}
                  earlier={earlier}
                />
              } else {
                <ClosedAnswer client_id={checklist.client_id} item={item}/>
              }
            }
          </Topics>
        </div>
      </div>
    }
  </main>
}

table label(status: Status, is_open: Bool) -> Str {
  :unanswered | true  => "Needed"
  :unanswered | false => "Not answered"
  :sent_back  | _     => "Sent back"
  :to_check   | _     => "Received"
  :checked    | _     => "Checked"
}

fn closed_summary(at: Moment) -> (Text, Text) {
  (
    "This year is closed",
    "Your preparer closed it on {locale.date_time(at)}. Nothing more is needed for it, and you can still read your answers and open your files.",
  )
}

fn summary(progress: Progress, unsaved: Question?) -> (Text, Text) {
  if progress.total() == 0 {
    ("Nothing to answer yet", "Your preparer's questions will appear here.")
  } else if progress.owed() > 0 {
    (
      "We still need {progress.owed().with_noun("answer", "answers")} from you",
      "Go at your own pace, in any order. Some answers open a question or two more.",
    )
  } else if unsaved is some(question) {
    ("You have a change that isn't saved", "Save or undo it, under “{question.prompt}”")
  } else if progress.to_check > 0 {
    ("That's everything for now", "Your preparer will check your answers, and may send some back.")
  } else {
    ("You're all set", "Every answer has been checked, so your return is ready to start.")
  }
}
