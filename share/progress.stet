// How far a client has got. Only the questions that apply to them are counted.

pub data Progress {
  unanswered: Size = 0,
  sent_back: Size = 0,
  to_check: Size = 0,
  checked: Size = 0,
}

// The preparer's list has its clients in this order.
pub table Stage     | title: Str          | tone: Literal {
  ready             | "Ready to start"    | "success"
  to_check          | "Answers to check"  | "primary"
  waiting           | "Waiting on client" | "warning"
  not_started       | "Not started"       | "muted"
  closed            | "Closed"            | "muted"
  closed_unfinished | "Closed unfinished" | "muted"
}

pub fn Stage.is_closed(self) -> Bool { self is :closed | :closed_unfinished }

pub fn Progress.owed(self) -> Int { @unanswered + @sent_back }

pub fn Progress.total(self) -> Int { @owed() + @to_check + @checked }

pub fn Progress.stage(self) -> Stage {
  // A preparer never starts a return while the client owes something, or an answer is unread.
  claim (result == :ready)
    == (@unanswered == 0 and @sent_back == 0 and @to_check == 0 and @checked > 0)

  // An answer that waits for a preparer is never hidden behind another stage.
  claim (result == :to_check) == (@to_check > 0)

  if @unanswered == @total() { return :not_started }
  if @to_check > 0 { return :to_check }
  if @owed() > 0 { :waiting } else { :ready }
}

// The stage of a year that was closed with this much done.
pub fn Progress.closed_stage(self) -> Stage {
  if @stage() is :ready { :closed } else { :closed_unfinished }
}
