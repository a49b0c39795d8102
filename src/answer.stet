// The answer to each kind of question. These may be given any notes, circled or not, in any order.
import ./finding { Finding, is_about, is_exact }
import ./name { Name }
import ./note { Kind, Line, Note }

// What a question is about. A part that's none matches anything.
pub data Topic { kind: Kind? = none, character: Name? = none, item: Name? = none }

pub spec fn is_on(note: Note, topic: Topic) -> Bool {
  (topic.kind is none or topic.kind == note.kind)
    and (topic.character is none or topic.character == note.character)
    and (topic.item is none or topic.item == note.item)
}

// A topic picks whole findings, and never some of their values. So asking about Anna's glass still
// shows the take in which Ben holds it.
fn Topic.picks(self, found: Finding) -> Bool {
  (@kind is none or @kind == found.subject.kind)
    and (@item is none or @item == found.subject.item)
    and found.values.any(value => @character is none or @character == value.character)
}

// Returns a finding for each subject that has a note on the topic at this line.
pub fn at_line(notes: [Note], topic: Topic, line: Line) -> List<Finding> {
  claim every found in result {
    found.first_line == line and found.last_line == line and is_exact(found, notes, line)
  }

  claim every note in notes {
    if note.is_circled and is_on(note, topic) and note.first_line <= line <= note.last_line {
      any found in result { is_about(note, found.subject) }
    }
  }

  var findings = List<Finding>()
  groups = finding.by_subject(notes)
  for subject, group in groups {
    invariant every done in findings {
      done.first_line == line and done.last_line == line and is_exact(done, notes, line)
    }

    invariant every note in notes {
      if note.is_circled and is_on(note, topic) and note.first_line <= line <= note.last_line {
        _rest.has(finding.subject_of(note)) or any done in findings { is_about(note, done.subject) }
      }
    }

    found = finding.find(subject, group, line)
    proof finding.carries_over(found, group, line, notes, line)
    prove every note in notes {
      if finding.counts(note, subject, line) and is_on(note, topic) { topic.picks(found) }
    }

    if topic.picks(found) { findings.push(found) }
  }

  findings
}
