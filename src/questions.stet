// What preparers do to the office's questions.
import server/backend { Staff }
import ../share/question { Question }
import ./state { State }

export query list(_: Staff, db: State) -> List<Question> { db.checklist.questions }
