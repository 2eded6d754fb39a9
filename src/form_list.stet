// Opening her list, choosing a row, and asking about a change to it.
part of form

pub fn Form.open_list(edit self) {
  (@stage, @notice) = (:listing(Listing.new(@quote.account, @quote.today)), "")
}

pub fn Form.choose_row(edit self, row: Size) {
  if edit @stage is :listing(listing) { (listing.chosen, @notice) = (row, "") }
}

fn Form.chosen_row(self) -> Booking? {
  :listing(listing) = @stage else return none
  listing.rows.get(listing.chosen)
}

pub fn Form.ask_to_approve(edit self) {
  row = @chosen_row() else return
  @set_question(Question.to_approve(row)) catch e { @explain(e) }
}

pub fn Form.ask_to_remove(edit self) {
  row = @chosen_row() else return
  @set_question(Question.to_remove(row, @quote.account, @quote.today)) catch e { @explain(e) }
}

pub fn Form.ask_to_postpone(edit self) {
  row = @chosen_row() else return
  @set_question(Question.to_postpone(row, @quote.account, @quote.today)) catch e { @explain(e) }
}

fn Form.explain(edit self, obstacle: Obstacle) { @notice = wording.why_not(obstacle) }

pub fn Form.decline(edit self) { @set_question(none) }

fn Form.set_question(edit self, question: Question?) {
  proved require if question is some(asked) { is_fair(asked, @quote.account, @quote.today) }

  if edit @stage is :listing(listing) { (listing.question, @notice) = (question, "") }
}
