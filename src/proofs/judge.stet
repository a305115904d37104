// Lemmas about putting a test's reasons together, and about counting a pattern's matches.

part of judge

proof fn sources_explain_all(reasons: [Reason], run: Run, now: Snapshot) {
  require explains(reasons, :whole_run, run, now), explains(reasons, :reads, run, now)
  require explains(reasons, :listings, run, now), explains(reasons, :misses, run, now)
  require explains(reasons, :checks, run, now), explains(reasons, :searches, run, now)
  claim every reason: Reason { has_if_due(reasons, reason, run, now) }
}

proof fn whole_run_is_explained(reasons: [Reason], run: Run, now: Snapshot) {
  require run.verdict != :failed or reasons.has(:failed)
  require run.verdict != :unfinished or reasons.has(:unfinished)
  require run.record.observation_count() > 0 or reasons.has(:empty_record)
  require every gap in run.record.gaps { reasons.has(:incomplete(gap)) }
  claim explains(reasons, :whole_run, run, now)
}

proof fn searches_are_explained(reasons: [Reason], run: Run, now: Snapshot) {
  require every pattern, _ in run.record.searches { explains_search(reasons, pattern, run, now) }
  claim explains(reasons, :searches, run, now)

  prove every reason: Reason {
    source_of(reason, run) != :searches or has_if_due(reasons, reason, run, now)
  } by {
    cases reason
  }
}

proof fn still_brief_together(about_names: [Reason], about_patterns: [Reason]) {
  require is_brief(about_names), is_brief(about_patterns)
  require every reason in about_names { topic_of(reason) is none | some(:members(_)) }
  require every reason in about_patterns { topic_of(reason) is some(:matches(_)) }
  claim is_brief(about_names + about_patterns)
}

// Counting among the matches that were found gives the same as counting in the whole snapshot.
proof fn counts_of_matches(pattern: Pattern, seen: Set<Entry>, current: Set<Entry>, now: Snapshot) {
  require is_result(current, pattern, now)
  claim count_only_in(seen, current) == count_lost_matches(pattern, seen, now)
  claim count_only_in(current, seen) == count_new_matches(pattern, seen, now)

  spec these = current.keys().filter(entry => not seen.has(entry))
  spec those = now.entry_list().filter(entry => finds(pattern, entry, now) and not seen.has(entry))
  prove now.entry_list().all_distinct(entry => entry)
  prove every entry: Entry { now.entry_list().has(entry) == now.has_entry(entry) }
  prove these.size == count_only_in(current, seen)
  prove those.size == count_new_matches(pattern, seen, now)
  pigeonhole(these, entry => entry, those)
  pigeonhole(those, entry => entry, these)
}
