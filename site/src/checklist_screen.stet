// A client's own checklist.
import icons { Icon }
import ../../share/answer { Status }
import ../../share/progress { Progress }
import ../../src/answers
import ./answer_fields { AnswerField }
import ./layout { Shell }
import ./sheet_parts { ItemHeading, OwedCard, ProgressCard, Topics }

view ChecklistScreen() at "/checklist" in Shell {
  live checklist = await Server.answers.mine()

  <title>"Your {@checklist.year} checklist"</title>
  <main class="flow">
    (headline, advice) = summary(@checklist.progress)
    <header>
      <hgroup>
        <p class="year">"Tax year {@checklist.year}"</p><h1>{headline}</h1><p>{advice}</p>
      </hgroup>
    </header>
    if not @checklist.items.is_empty() {
      <div class="sheet-layout">
        <aside class="stack">
          <ProgressCard
            progress={@checklist.progress}
            to_check_label={label(:to_check)}
            unanswered_label={label(:unanswered)}
          />
          <OwedCard title="What we still need" items={@checklist.items}/>
          if @checklist.retired_count > 0 {
            <p class="muted remark">
              <Icon name={icons.archive}/>
              "We've kept {@checklist.retired_count.with_noun("answer that no longer applies", "answers that no longer apply")}, in case things change."
            </p>
          }
        </aside>
        // With the key, nothing that was typed or begun for one year is left for the next.
        <div class="topics" key={@checklist.year}>
          <Topics items={@checklist.items}>
            view row(item) {
              <ItemHeading item={item} status_label={label(item.answer.status())}/>
              <AnswerField client_id={@checklist.client_id} year={@checklist.year} item={item}/>
            }
          </Topics>
        </div>
      </div>
    }
  </main>
}

table label(status: Status) -> Str {
  :unanswered => "Needed"
  :sent_back  => "Sent back"
  :to_check   => "Received"
  :checked    => "Checked"
}

fn summary(progress: Progress) -> (Text, Text) {
  if progress.total() == 0 {
    ("Nothing to answer yet", "Your preparer's questions will appear here.")
  } else if progress.owed() > 0 {
    (
      "We still need {progress.owed().with_noun("answer", "answers")} from you",
      "Go at your own pace, in any order. Some answers open a question or two more.",
    )
  } else if progress.to_check > 0 {
    ("That's everything for now", "Your preparer will check your answers, and may send some back.")
  } else {
    ("You're all set", "Every answer has been checked, so your return is ready to start.")
  }
}
