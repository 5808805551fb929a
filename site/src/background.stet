// Work on the plan that's too slow to follow a brush. A worker does it, so its answer can lag
// behind the grid.
import worker
import ./findings { Question }

// A helper's own function parameter can't be sent to a worker, but one that's in a record can.
pub data Job<Answer> { work: fn(Question) -> Answer? }

// `on.answer` hears each new answer just before it replaces the last.
pub helper in_background<Answer: Copy + Owned>(job: Job<Answer>, on.answer: Answer?) {
  var answered: Question? = none
  pub var answer: Answer? = none
  pub live is_current = @answered == findings.question

  task ask {
    restart on findings.question

    // A stroke or a slider changes the question many times a second.
    await sleep(120ms)
    asked = findings.question
    work = job.work
    found = await worker.run(() => work(asked)) else work(asked)
    on.answer(found)
    (@answered, @answer) = (asked, found)
  }
}
