// Submitting a request and confirming a question, which are the only ways to change her file.
part of form

pub fn Form.submit(edit self) {
  // Only the request under review is saved, and it isn't submitted unless it has been.
  claim before Store.save(change, after) {
    (old @stage) is :reviewing
      and change == :submit(old @quote.request)
      and is_made(change, old @quote.account, after)
  }

  claim if @stage != old @stage { Store.save returned :saved }

  if @stage is :reviewing and @save(:submit(@quote.request)) is not none { @stage = :submitted }
}

// Makes the change that she was asked about, and answers afresh for the dates on the form. After
// postponing there's no need to, since the form closes.
pub fn Form.confirm(edit self) {
  claim before Store.save(change, after) {
    (old @stage) is :listing(listing)
      and listing.question?.change() == change
      and is_made(change, old @quote.account, after)
  }

  // The harm that must never happen: she's charged for new dates when she has paid for the old.
  claim before Store.save(change, _) {
    if change is :postpone(at, _) {
      not is_partly_paid_for(old @quote.account, (old @quote.account).waiting[at])
    }
  }

  // The form goes by what was saved, or closes to print it. If nothing was, it stays as it is.
  claim every Store.save(change, after) returned answer {
    if answer is :saved {
      if change is :postpone(_, _) {
        @stage is :postponed(_, _)
      } else {
        identical(@quote.account, after)
      }
    }
  }

  claim Store.save returned :saved or (identical(@quote, old @quote) and @stage == old @stage)

  // What's printed is the postponement that she was asked about.
  claim if @stage is :postponed(replaced, replacement) and (old @stage) is :listing(listing) {
    listing.question is some(asked)
      and replaced == asked.row.leave
      and asked.action is :postpone(offered)
      and identical(replacement, offered)
  }

  :listing(Listing { chosen, question: some(question), .. }) = copy @stage else return
  change = question.change()
  account = @save(change) else return
  if question.action is :postpone(replacement) {
    @stage = :postponed(question.row.leave, replacement)
    return
  }

  @stage = :listing(Listing.after(change, account, chosen))
  @quote = Quote.new(account, @quote.today, @quote.request)
  @top_month = month_before_request(@quote)
}

// Returns the account with the change made, or none if it couldn't be saved.
fn Form.save(edit self, change: Change) -> Account? {
  after = change.made_to(@quote.account)
  match Store.save(change, after) {
    :saved => {
      @notice = ""
      return after
    }
    :changed => @notice = "Not saved. Your file has changed, so open it again."
    :failed(reason) => @notice = "Your file couldn't be saved: {reason}."
    :timed_out | :canceled | :malformed => @notice = "Saving your file was interrupted."
  }

  none
}
