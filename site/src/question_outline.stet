// The questions as a tree under their topics, which can be rearranged by dragging or by the keys.
import browser
import calls { Seen }
import icons { Icon }
import extra/tree_view
import extra/tree_view/movable { Movable, Move }
import extra/viewers/trees
import widgets/dialog
import widgets/toasts
import ../../share/question { Condition, Place, Question, Topic }
import ../../src/questions { Listed }
import ./badges { KindIcon, TopicIcon }

pub view QuestionOutline(all: List<Listed>, selected: Str, on.select: Text) {
  var closed = List<Text>()
  live nodes = nodes_for(all)
  live branches = Set.of(@nodes.filter_map(node => node.parent_id)).keys()
  live content = trees.from_records(@nodes, node => node.item, node => node.parent_id)
  live tree = tree_view.tree(
    @content,
    selected: selected,
    open: @branches.filter(id => not @closed.has(id)),
    selects_branches: true,
    on.select: if Topic.from_name(value) is none { on.select(value) },
    on.open: @closed = @branches.filter(id => not value.has(id)),
  )

  var has_more_below = false

  // Many browsers hide the scrollbar, so an outline that's cut off between rows looks complete.
  fn watch_overflow(rows: HTMLElement) {
    ResizeObserver(_ => @has_more_below = is_cut_off(rows)).observe(rows)
    MutationObserver(_ => @has_more_below = is_cut_off(rows))
      .observe(rows, child_list: true, subtree: true)
    rows.on_scroll(_ => @has_more_below = is_cut_off(rows))
  }

  <div class="outline">
    <Movable
      tree={@tree}
      label="Questions"
      into_leaves
      on.mount={watch_overflow(element)}
      on.move={await move(all, value)}
    >
      view text(row) {
        if find(all, row.id) is some(question) {
          <QuestionLabel question={question}/>
        } else if Topic.from_name(row.id) is some(topic) {
          <TopicIcon topic={topic}/>
          <strong>{topic.title}</strong>
        }
      }
    </Movable>
    <p class="more-below">
      if @has_more_below { <Icon name={icons.arrow_down}/>"Scroll for more questions" }
    </p>
    <small class="muted">"Drag a question to move it, or press Alt, Shift and an arrow."</small>
  </div>
}

fn is_cut_off(rows: HTMLElement) -> Bool {
  F64(rows.scroll_height - rows.client_height) - rows.scroll_top > 1.0
}

view QuestionLabel(question: Question) {
  <KindIcon kind={question.kind}/>
  if question.place is :follow_up(condition) {
    <span class="badge primary">"If {condition.answers.join(" or ")}"</span>
  }
  if question.is_paused { <span class="badge warning">"Paused"</span> }
  <span class="outline-prompt">{question.prompt}</span>
}

data Node { item: trees.Item, parent_id: Text? }

// A topic's node has the topic's name as its id.
fn nodes_for(all: [Listed]) -> List<Node> {
  used = Topic.all.filter(topic => all.any(it => it.question.place == :topic(topic)))
  var nodes = used.map(topic => Node {
    item: trees.Item { id: topic.name, label: topic.title },
    parent_id: none,
  })

  for listed in all {
    Question { id, prompt, place, .. } = listed.question
    nodes.push(Node { item: trees.Item { id, label: prompt }, parent_id: parent_node(place) })
  }

  nodes
}

fn parent_node(place: Place) -> Text {
  match place {
    :topic(topic) => topic.name
    :follow_up(condition) => condition.parent_id
  }
}

pub fn find(all: [Listed], id: Str) -> Question? {
  all.first_where(it => it.question.id == id)?.question
}

fn move(all: [Listed], dropped: Move) {
  question = find(all, dropped.id) else return toasts.show("The topics stay in this order.")
  place = (await place_under(all, question, dropped.parent else "")) else return

  // allow(unchecked-edit): this is the question as it was drawn when they dropped it.
  await Server.questions.move(Seen.of(question), place, dropped.before)
}

// A drop that would change who is asked is confirmed first. Returns none if it's not to be made.
fn place_under(all: [Listed], question: Question, node_id: Str) -> Place? {
  if node_id == parent_node(question.place) { return question.place }
  if Topic.from_name(node_id) is some(topic) {
    is_wanted = question.place is :topic(_)
      or await dialog.confirm("Ask every client “{question.prompt}”", accept: "Ask everyone")
    return if is_wanted { Place.topic(topic) } else { none }
  }

  if find(all, node_id) is some(parent) and parent.options.first() is some(answer) {
    detail = "It will only be asked if the answer to “{parent.prompt}” is “{answer}”."
    if not await dialog.confirm("Make this a follow-up?", detail, accept: "Move it") { return none }
    return Place.follow_up(Condition { parent_id: node_id, answers: [answer] })
  }

  toasts.show(
    "A question goes under a topic, or under a question whose answer is picked from a list."
  )
  none
}
