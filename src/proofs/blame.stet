// Why the suspects that are judged to be in time are just the blockers.

part of blame

// Whether `found` has just the suspects that are marked, and repeats none unless they do.
spec fn are_marked<T: Timestamp>(suspects: [Work<T>], marks: [Bool], found: [Work<T>]) -> Bool {
  suspects.size <= marks.size
    and (every work in found {
      any i in 0..suspects.size { marks[i] and identical(work, suspects[i]) }
    })
    and (every i, work in suspects {
      not marks[i] or is_listed(found, work.kind, work.stage.index, work.time)
    })
    and (has_no_repeats(found) or not has_no_repeats(suspects))
}

proof fn marked_are_blockers<T: Timestamp>(
  question: Question<T>,
  held: Held<T>,
  stages: [Size],
  suspects: [Work<T>],
  marks: [Bool],
  found: [Work<T>],
) {
  require if question.is_fair() { question.expects(held) and question.stays_in(stages) }
  require held.are_held(suspects), are_marked(suspects, marks, found)
  require every stage in stages { held.is_all_listed(suspects, stage) }
  require question.are_answers(suspects, marks)
  claim if question.is_fair() { are_blockers(question.graph, held, question.goal, found) }

  if not question.is_fair() { return }
  prove every stage: Size {
    every time: T {
      every kind: WorkKind {
        if held.at(kind, stage, time) > 0 and question.is_in_time(stage, time) {
          is_listed(found, kind, stage, time)
        }
      }
    }
  } by {
    prove is_listed(suspects, kind, stage, time)
  }
}

pub proof fn blockers_explain_arrivals<T: Timestamp>(
  graph: Graph<T>,
  held: Held<T>,
  goal: Place<T>,
  list: [Work<T>],
) {
  require are_blockers(graph, held, goal, list)
  claim list.is_empty() == not could_arrive(graph, held, goal.stage, goal.time)
}
