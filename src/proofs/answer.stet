// Lemmas for the claims in answer.stet.
part of answer

proof fn picks_what_is_asked(topic: Topic, found: Finding, notes: [Note], line: Int) {
  require is_exact(found, notes, line)
  claim topic.picks(found) == is_asked_about(found.subject, notes, topic, line)
}
