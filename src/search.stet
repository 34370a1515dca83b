// A policy's expressions, as a list of steps. A step only uses earlier ones, so each is worked out
// once for a post, however many names refer to it.
import ./items
import ./layout { Layout }
import ./matches {
  Cause, Matches, is_alive, is_all_of, is_directed, is_excepted, is_filtered, is_joined, is_union,
}
import ./phrases { Phrase, PhraseBook }
import ./post { Post }
import ./relation { Reach, Relation, relates }
import ./sites { Sites }
import ./span { Span }

pub type StepId = index of Search.steps

pub type Step =
  | phrases(list: Size)
  | sentences
  | quotations
  | items(items.Kind)
  | either(StepId, StepId)
  | then(StepId, StepId, Reach)
  | keeping(StepId, Relation, StepId)
  | to(StepId, Sites)
  | unless(StepId, Relation, StepId, exception: Size)

// An "unless" as the policy has it, for telling a reviewer why a match was canceled.
pub data Exception { line: Int, wording: Text }

pub type Search { steps: List<Step>, phrases: PhraseBook, pub readonly exceptions: List<Exception> }

pub fn Search.new() -> Search { Search { steps: [], phrases: PhraseBook(), exceptions: [] } }

pub fn Search.add(edit self, take step: Step) -> StepId {
  @steps.push(step)
  StepId.at(@steps, @steps.size - 1)
}

pub fn Search.add_phrases(edit self, phrases: [Phrase]) -> StepId {
  list = @phrases.add(phrases)
  @add(:phrases(list))
}

pub fn Search.add_exception(edit self, take exception: Exception) -> Size {
  @exceptions.push(exception)
  @exceptions.size - 1
}

// What each step found in one post.
pub type Results { by_step: List<Matches> }

pub fn Results.of(self, step: StepId) -> read Matches {
  claim Int(step) < @by_step.size and result == @by_step[Int(step)]

  @by_step[Int(step)]
}

// `found[at]` is what the step means, given what the steps before it found.
spec fn follows(
  step: Step,
  at: Int,
  found: [Matches],
  literals: [List<Span>],
  sentences: [Span],
  post: Post,
) -> Bool {
  0 <= at < found.size and match step {
    :phrases(list) => list < literals.size and is_all_of(found[at].all, literals[list])
    :sentences => is_all_of(found[at].all, sentences)
    :quotations => is_all_of(found[at].all, post.quotations)
    :items(kind) => is_all_of(found[at].all, post.items_of(kind))
    :either(one, other) => Int(one) < at
      and Int(other) < at
      and is_union(found[at].all, found[Int(one)].all, found[Int(other)].all)
    :then(first, second, reach) => Int(first) < at
      and Int(second) < at
      and is_joined(
        found[at].all,
        found[Int(first)].all,
        found[Int(second)].all,
        reach,
        post.layout,
      )
    :keeping(subject, relation, context) => Int(subject) < at
      and Int(context) < at
      and is_filtered(
        found[at].all,
        found[Int(subject)].all,
        relation,
        found[Int(context)].all,
        post.layout,
      )
    :to(subject, sites) =>
      Int(subject) < at and is_directed(found[at].all, found[Int(subject)].all, post, sites)
    :unless(subject, relation, context, exception) => Int(subject) < at
      and Int(context) < at
      and is_excepted(
        found[at].all,
        found[Int(subject)].all,
        relation,
        found[Int(context)].all,
        post.layout,
        exception,
      )
  }
}

// The step is the "unless" that the cause names, and it did cancel `target`: that was alive until
// then, and stands to `by` as the step says, and `by` is alive.
spec fn gave(step: Step, cause: Cause, found: [Matches], layout: Layout) -> Bool {
  step is :unless(subject, relation, context, exception)
    and cause.exception == exception
    and Int(subject) < found.size
    and is_alive(found[Int(subject)].all, cause.target)
    and Int(context) < found.size
    and is_alive(found[Int(context)].all, cause.by)
    and relates(cause.target, relation, cause.by, layout)
}

// However operators are nested, no match is canceled without a true cause.
pub proof fn no_cause_is_made_up(search: Search, post: Post) {
  claim if search.run(post) returns results {
    every matches in results.by_step {
      has_true_causes(matches, search.steps, results.by_step, post.layout)
    }
  }

  found = search.run(post).by_step
  causes_are_true(
    search.steps,
    found,
    search.phrases.find(post),
    post.sentences(),
    post,
    found.size,
  )
}

spec fn has_true_causes(matches: Matches, steps: [Step], found: [Matches], layout: Layout) -> Bool {
  every each in matches.all {
    if each.cause is some(cause) {
      any step in steps { gave(step, cause, found, layout) }
    }
  }
}

proof fn causes_are_true(
  steps: [Step],
  found: [Matches],
  literals: [List<Span>],
  sentences: [Span],
  post: Post,
  count: Int,
) {
  require 0 <= count <= steps.size, found.size == steps.size
  require every at, step in steps { follows(step, at, found, literals, sentences, post) }
  claim every at in 0..count { has_true_causes(found[at], steps, found, post.layout) }
  decreases count

  if count > 0 {
    causes_are_true(steps, found, literals, sentences, post, count - 1)
  }
}

pub fn Search.run(self, post: Post) -> Results {
  claim result.by_step.size == @steps.size
  claim every at, step in @steps {
    follows(step, at, result.by_step, @phrases.find(post), post.sentences(), post)
  }

  literals = @phrases.find(post)
  var done = Results { by_step: [] }
  done.by_step.reserve(@steps.size)
  for step in @steps {
    found = match step {
      :phrases(list) => Matches.of(literals[list])
      :sentences => Matches.of(post.sentences())
      :quotations => Matches.of(post.quotations)
      :items(kind) => Matches.of(post.items_of(kind))
      :either(one, other) => done.of(one).union(done.of(other))
      :then(first, second, reach) => done.of(first).then(done.of(second), reach, post.layout)
      :keeping(subject, relation, context) =>
        done.of(subject).keeping(relation, done.of(context), post.layout)
      :to(subject, sites) => done.of(subject).going_to(post, sites)
      :unless(subject, relation, context, exception) =>
        done.of(subject).unless(relation, done.of(context), post.layout, exception)
    }

    done.by_step.push(found)
  }

  done
}
