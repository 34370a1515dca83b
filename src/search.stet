// A policy's expressions, as a list of steps. A step only uses earlier ones, so each is worked out
// once for a post, however many names refer to it.
import ./matches { Matches }
import ./phrases { Phrase, PhraseBook }
import ./post { Post }
import ./relation { Reach, Relation }

pub type StepId = index of Search.steps

pub type Step =
  | phrases(list: Size)
  | sentences
  | quotations
  | either(StepId, StepId)
  | then(StepId, StepId, Reach)
  | keeping(StepId, Relation, StepId)
  | unless(StepId, Relation, StepId, exception: Size)

// An "unless" as the policy has it, for telling a reviewer why a match was canceled.
pub data Exception { line: Int, wording: Text }

pub type Search { steps: List<Step>, phrases: PhraseBook, pub readonly exceptions: List<Exception> }

pub fn Search.new() -> Search { Search { steps: [], phrases: PhraseBook(), exceptions: [] } }

pub fn Search.add(edit self, step: Step) -> StepId {
  @steps.push(step)
  StepId.at(@steps, @steps.size - 1)
}

pub fn Search.add_phrases(edit self, phrases: [Phrase]) -> StepId {
  list = @phrases.add(phrases)
  @add(:phrases(list))
}

pub fn Search.add_exception(edit self, take exception: Exception) -> Size {
  @exceptions.push(exception)
  @exceptions.size - 1
}

// What each step found in one post.
pub type Results { by_step: List<Matches> }

pub fn Results.of(self, step: StepId) -> read Matches { @by_step[Int(step)] }

pub fn Search.run(self, post: Post) -> Results {
  literals = @phrases.find(post)
  var done = Results { by_step: [] }
  for step in @steps {
    found = match step {
      :phrases(list) => Matches.of(literals[list])
      :sentences => Matches.of(post.sentences())
      :quotations => Matches.of(post.quotations)
      :either(one, other) => done.of(one).union(done.of(other))
      :then(first, second, reach) => done.of(first).then(done.of(second), reach, post.breaks)
      :keeping(subject, relation, context) =>
        done.of(subject).keeping(relation, done.of(context), post.breaks)
      :unless(subject, relation, context, exception) =>
        done.of(subject).unless(relation, done.of(context), post.breaks, exception)
    }

    done.by_step.push(found)
  }

  done
}
