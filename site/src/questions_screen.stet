// Where preparers write the questions: an outline, and an editor for the one that's selected.
import icons { Icon }
import ../../src/questions
import ./layout { Shell }
import ./question_editor { NewQuestion, QuestionEditor }
import ./question_outline { QuestionOutline }

view QuestionsScreen(edit selected: Text = "") at "/questions" in Shell {
  live all = await Server.questions.list()
  live current = @all.first_where(it => it.question.id == @selected) else @all.first()

  // While a question is being added, this is its parent's id, or "" if it has none.
  var adding_under: Text? = none

  fn show_editor(id: Str, under: Text?) {
    (@selected, @adding_under) = (id, under)
    Window.scroll_into_view("editor")
  }

  <title>"Questions"</title>
  <main class="flow">
    <header>
      <hgroup>
        <h1>"Questions"</h1>
        <p>"Write them once. Each client sees only the ones that their answers open."</p>
      </hgroup>
      <button on.click={show_editor(@selected, "")}><Icon name={icons.plus}/>"New question"</button>
    </header>
    if @all.is_empty() and @adding_under is none {
      <NoQuestions/>
    } else {
      <div class="workbench">
        if @current is some(listed) {
          <QuestionOutline
            all={@all}
            selected={listed.question.id}
            on.select={show_editor(value, none)}
          />
        }
        <div id="editor" class="card stack">
          if @adding_under is some(parent_id) {
            <NewQuestion
              key={parent_id}
              all={@all}
              parent_id={parent_id}
              on.close={show_editor(value else @selected, none)}
            />
          } else if @current is some(listed) {
            id = listed.question.id
            <QuestionEditor key={id} all={@all} listed={listed} on.follow_up={show_editor(id, id)}/>
          }
        </div>
      </div>
    }
  </main>
}

view NoQuestions() {
  <div class="empty">
    <Icon name={icons.list_tree}/>
    <h2>"No questions yet"</h2>
    <p>"Write your own, or start from those for an ordinary US return and change what you like."</p>
    <button class="primary" on.click={await Server.questions.add_standard()}>
      "Use the standard questions"
    </button>
  </div>
}
