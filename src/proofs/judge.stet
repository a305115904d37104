// Why no reason that's due is left out: each comes from one part of a run, and each part's function
// gives all of its own. There are also lemmas about the limit of five, and about counting matches.

part of judge

// The part of a run that a reason comes from.
type Source = whole_run | reads | listings | misses | checks | searches

spec fn source_of(reason: Reason, run: Run) -> Source {
  opaque
  match reason {
    :new_test | :failed | :unfinished | :incomplete(_) | :empty_record => :whole_run
    :changed(_) => :reads
    :removed(item) => if run.record.reads.has(item) { :reads } else { :checks }
    :group_removed(group) => if run.record.listings.has(group) { :listings } else { :checks }
    :member_added(_, _) | :member_removed(_, _) | :group_changed(_, _, _) => :listings
    :appeared(_) | :shadows(_, _) => :misses
    :now_an_item(_) | :now_a_group(_) => :checks
    :match_added(_, _) | :match_removed(_, _) | :matches_changed(_, _, _) => :searches
  }
}

// Whether these include every reason that's due from one part of the run.
spec fn explains(reasons: [Reason], source: Source, run: Run, now: Snapshot) -> Bool {
  every reason: Reason {
    source_of(reason, run) != source or has_if_due(reasons, reason, run, now)
  }
}

// Whether these include every reason that's due about one listing.
spec fn explains_listing(reasons: [Reason], group: Name, run: Run, now: Snapshot) -> Bool {
  has_if_due(reasons, :group_removed(group), run, now)
    and has_summary_if_due(reasons, group, run, now)
    and every member: Text {
      has_if_due(reasons, :member_added(group, member), run, now)
        and has_if_due(reasons, :member_removed(group, member), run, now)
    }
}

spec fn has_summary_if_due(reasons: [Reason], group: Name, run: Run, now: Snapshot) -> Bool {
  every added: Size {
    every removed: Size {
      has_if_due(reasons, :group_changed(group, added, removed), run, now)
    }
  }
}

// Whether these include every reason that's due about one search.
spec fn explains_search(reasons: [Reason], pattern: Pattern, run: Run, now: Snapshot) -> Bool {
  (every added: Size {
    every removed: Size {
      has_if_due(reasons, :matches_changed(pattern, added, removed), run, now)
    }
  })
    and every entry: Entry {
      has_if_due(reasons, :match_added(pattern, entry), run, now)
        and has_if_due(reasons, :match_removed(pattern, entry), run, now)
    }
}

proof fn sources_explain_all(reasons: [Reason], run: Run, now: Snapshot) {
  require explains(reasons, :whole_run, run, now), explains(reasons, :reads, run, now)
  require explains(reasons, :listings, run, now), explains(reasons, :misses, run, now)
  require explains(reasons, :checks, run, now), explains(reasons, :searches, run, now)
  claim every reason: Reason { has_if_due(reasons, reason, run, now) }
}

proof fn whole_run_is_explained(reasons: [Reason], run: Run, now: Snapshot) {
  require run.verdict != :failed or reasons.has(:failed)
  require run.verdict != :unfinished or reasons.has(:unfinished)
  require run.record.observation_count() > 0 or reasons.has(:empty_record)
  require every gap in run.record.gaps { reasons.has(:incomplete(gap)) }
  claim explains(reasons, :whole_run, run, now)
}

proof fn searches_are_explained(reasons: [Reason], run: Run, now: Snapshot) {
  require every pattern, _ in run.record.searches { explains_search(reasons, pattern, run, now) }
  claim explains(reasons, :searches, run, now)

  prove every reason: Reason {
    source_of(reason, run) != :searches or has_if_due(reasons, reason, run, now)
  } by {
    cases reason
  }
}

proof fn still_brief_together(about_names: [Reason], about_patterns: [Reason]) {
  require is_brief(about_names), is_brief(about_patterns)
  require every reason in about_names { topic_of(reason) is none | some(:members(_)) }
  require every reason in about_patterns { topic_of(reason) is some(:matches(_)) }
  claim is_brief(about_names + about_patterns)
}

// Counting among the matches that were found gives the same as counting in the whole snapshot.
proof fn counts_of_matches(pattern: Pattern, seen: Set<Entry>, current: Set<Entry>, now: Snapshot) {
  require is_result(current, pattern, now)
  claim count_only_in(seen, current) == count_lost_matches(pattern, seen, now)
  claim count_only_in(current, seen) == count_new_matches(pattern, seen, now)

  spec these = current.keys().filter(entry => not seen.has(entry))
  spec those = now.entry_list().filter(entry => finds(pattern, entry, now) and not seen.has(entry))
  prove now.entry_list().all_distinct(entry => entry)
  prove every entry: Entry { now.entry_list().has(entry) == now.has_entry(entry) }
  prove these.size == count_only_in(current, seen)
  prove those.size == count_new_matches(pattern, seen, now)
  pigeonhole(these, entry => entry, those)
  pigeonhole(those, entry => entry, these)
}
