// The answer to each kind of question. These may be given any notes, circled or not, in any order.
part proofs/answer

import format { Flat }
import json { Json }
import ./finding {
  Finding, SetupSubject, are_separate, disagree, belongs_to, is_exact, is_real_disagreement,
  is_reported, setup_subject_of,
}
import ./name { Name }
import ./note { Kind, Line, Note, is_on_take }
import ./takes { Slate }

// What a question is about. A part that's none matches anything.
pub data Topic { kind: Kind? = none, character: Name? = none, item: Name? = none }

pub spec fn is_on_topic(note: Note, topic: Topic) -> Bool {
  (topic.kind is none or topic.kind == note.kind)
    and (topic.character is none or topic.character == note.character)
    and (topic.item is none or topic.item == note.item)
}

// A circled note on the topic is about the subject, and covers the line.
pub spec fn is_asked_about(subject: SetupSubject, notes: [Note], topic: Topic, line: Int) -> Bool {
  any note in notes {
    finding.counts(note, subject, line) and is_on_topic(note, topic)
  }
}

pub spec fn is_all_asked_about(found: Finding, notes: [Note], topic: Topic) -> Bool {
  every line in found.first_line..=found.last_line {
    is_asked_about(found.subject, notes, topic, line)
  }
}

fn allows<T: Equal>(wanted: T?, actual: T?) -> Bool { wanted is none or wanted == actual }

fn Topic.matches(self, note: Note) -> Bool {
  allows(@kind, note.kind) and allows(@character, note.character) and allows(@item, note.item)
}

// A topic picks whole findings, and never some of their values. So asking about Anna's glass still
// shows the take in which Ben holds it.
fn Topic.picks(self, found: Finding) -> Bool {
  subject = found.subject.what.value
  allows(@kind, subject.kind)
    and allows(@item, subject.item)
    and found.values.any(it => allows(@character, it.what.value.character))
}

// Returns a finding for each subject that has a note on the topic at this line.
pub fn at_line(notes: [Note], topic: Topic, line: Line) -> List<Finding> {
  claim every found in result {
    found.first_line == line and found.last_line == line and is_exact(found, notes, line)
  }

  claim every found in result { not found.values.is_empty() }
  claim every found in result { is_asked_about(found.subject, notes, topic, line) }
  claim result.all_distinct(found => found.subject)
  claim every note in notes {
    if note.is_circled and is_on_topic(note, topic) and note.first_line <= line <= note.last_line {
      any found in result { belongs_to(note, found.subject) }
    }
  }

  groups = finding.by_subject(notes)
  all = groups.map((subject, group) => finding.find(subject, group, line))

  prove all.all_distinct(found => found.subject)
  prove every found in all { is_exact(found, notes, line) } by {
    finding.carries_over(found, groups[found.subject], line, notes, line)
  }

  prove every found in all {
    topic.picks(found) == is_asked_about(found.subject, notes, topic, line)
  } by {
    picks_what_is_asked(topic, found, notes, line)
  }

  all.into_filtered(found => topic.picks(found))
}

// Returns every stretch of lines on which takes disagree, if a note on the topic is part of it.
pub fn disagreements(notes: [Note], topic: Topic) -> List<Finding> {
  claim every found in result { is_real_disagreement(found, notes) }
  claim every note in notes { is_warned_of(note, result, notes, topic) }
  claim every found in result { is_all_asked_about(found, notes, topic) }
  claim are_separate(result)

  groups = finding.by_subject(notes)
  all = finding.all_disagreements(groups)
  prove every found in all { is_real_disagreement(found, notes) } by {
    finding.group_stands_for_all(found, groups[found.subject], notes)
  }

  prove every found in all {
    every line in found.first_line..=found.last_line {
      topic.picks(found) == is_asked_about(found.subject, notes, topic, line)
    }
  } by {
    picks_what_is_asked(topic, found, notes, line)
  }

  prove every subject, group in groups { finding.are_all_reported(all, subject, notes) } by {
    finding.group_has_each_disagreement(group, notes, subject)
  }

  prove every note in notes { is_warned_of(note, all, notes, topic) }

  all.into_filtered(found => topic.picks(found))
}

// If the note counts, each of its lines on which takes disagree is in one of the findings.
pub spec fn is_warned_of(note: Note, findings: [Finding], notes: [Note], topic: Topic) -> Bool {
  every line in note.first_line..=note.last_line {
    if note.is_circled
        and is_on_topic(note, topic)
        and disagree(notes, setup_subject_of(note), line) {
      is_reported(findings, setup_subject_of(note), line)
    }
  }
}

// Tells takes that agree from a question that matched nothing.
pub fn has_notes(notes: [Note], topic: Topic) -> Bool {
  claim result == any note in notes { note.is_circled and is_on_topic(note, topic) }

  notes.any(note => note.is_circled and topic.matches(note))
}

// The harm to rule out: an editor is told that there's nothing on a topic, beside a disagreement
// about it, or that there's something, when no take can be found that shows it.
pub proof fn has_notes_fits_the_answers(notes: [Note], topic: Topic) {
  claim if not disagreements(notes, topic).is_empty() { has_notes(notes, topic) }
  claim has_notes(notes, topic) == not takes_showing(notes, topic, none).is_empty()

  // A disagreement is only reported for lines on which a circled note is on the topic.
  prove every found in disagreements(notes, topic) {
    is_asked_about(found.subject, notes, topic, found.first_line)
  }
}

// A take, with those of its notes that support an answer.
pub data Support is Json { slate: Flat<Slate>, notes: List<Note> }

// Returns each circled take that has a note on the topic, with `value` if that's given.
pub fn takes_showing(notes: [Note], topic: Topic, value: Name?) -> List<Support> {
  claim every support in result {
    not support.notes.is_empty() and every note in support.notes {
      notes.has(note) and supports(note, topic, value) and is_on_take(note, support.slate.value)
    }
  }

  claim every note in notes {
    if supports(note, topic, value) {
      any support in result { support.notes.has(note) }
    }
  }

  // No take is listed twice, and nor is a note, unless it was given twice.
  claim result.all_distinct(support => support.slate.value)
  claim every support in result {
    every note in support.notes { support.notes.count_of(note) == notes.count_of(note) }
  }

  found = supporting_notes(notes, topic, value)
  groups = found.group_by(note => note.slate())
  prove every slate, group in groups {
    every note in group { found.has(note) and is_on_take(note, slate) }
  }

  groups.entry_list().map(entry => Support { slate: Flat(entry.key), notes: entry.value })
}

fn supporting_notes(notes: [Note], topic: Topic, value: Name?) -> List<Note> {
  claim every note in result { notes.has(note) and supports(note, topic, value) }
  claim every note in notes {
    if supports(note, topic, value) { result.has(note) }
  }

  claim every note in result { result.count_of(note) == notes.count_of(note) }

  var found = notes.filter(note => note.is_circled)
  found.retain(note => topic.matches(note) and allows(value, note.value))
  found.sort_by(note => (note.scene, note.take_number, note.first_line, note.id.value))
  found
}

pub spec fn supports(note: Note, topic: Topic, value: Name?) -> Bool {
  note.is_circled and is_on_topic(note, topic) and (value is none or value == note.value)
}

// The harm to rule out: something that was never printed changes what the editors are told. Takes
// that aren't circled may have any notes, or none, and every answer is just the same.
pub proof fn uncircled_notes_change_nothing(
  notes: [Note],
  others: [Note],
  topic: Topic,
  line: Line,
  value: Name?,
) {
  require identical(notes.filter(note => note.is_circled), others.filter(note => note.is_circled))
  claim takes_showing(notes, topic, value) == takes_showing(others, topic, value)
  claim at_line(notes, topic, line) == at_line(others, topic, line)
  claim disagreements(notes, topic) == disagreements(others, topic)
  claim has_notes(notes, topic) == has_notes(others, topic)

  prove identical(finding.by_subject(notes), finding.by_subject(others))
}
