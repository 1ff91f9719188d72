// The rules about the whole report, each of which compares two reports.
part of report

// Reordering the games and the fixtures changes nothing.
pub proof fn order_is_ignored(sheet: Sheet, shuffled: Sheet, precision: Precision, top: Places?) {
  require is_permutation(sheet.results, shuffled.results)
  require is_permutation(sheet.fixtures, shuffled.fixtures)
  claim text(sheet, precision, top) == text(shuffled, precision, top)
}

// A fixture never counts as a game: the report begins with that of the played games alone.
pub proof fn fixtures_only_add(sheet: Sheet, trimmed: Sheet, precision: Precision, top: Places?) {
  require trimmed.results == sheet.results, trimmed.fixtures.is_empty()
  claim if text(trimmed, precision, top) returns opening
      and text(sheet, precision, top) returns whole {
    opening.bytes.is_prefix_of(whole.bytes)
  }

  if Analysis.of(sheet.results.sorted()) returns analysis
      and not analysis.solved.league.is_empty()
      and fixtures.list(trimmed.fixtures.sorted(), analysis.solved.league) returns no_listings
      and fixtures.list(sheet.fixtures.sorted(), analysis.solved.league) returns listings
      and game_sections(analysis, no_listings, precision, top) returns without
      and game_sections(analysis, listings, precision, top) returns having {
    // Only the last section, the best match's, can differ, and only by growing.
    last = without.size - 1
    prove no_listings.is_empty()
    prove without[..last] == having[..last]
    prove without[last].bytes.is_prefix_of(having[last].bytes)
    prove without.join("\n") == without[..last].join("\n") + "\n".bytes + without[last].bytes
    prove having.join("\n") == without[..last].join("\n") + "\n".bytes + having[last].bytes
    prove without.join("\n").is_prefix_of(having.join("\n"))
  }
}

// The playoff places only add their section, and the blank line after it.
pub proof fn top_only_adds(sheet: Sheet, precision: Precision, places: Places) {
  require not sheet.results.is_empty()
  claim if text(sheet, precision, none) returns plain
      and text(sheet, precision, places) returns whole
      and playoff_places(Analysis.of(sheet.results.sorted()).solved, places) returns section {
    is_inserted(whole.bytes, plain.bytes, section.bytes + "\n".bytes)
  }

  analysis = Analysis.of(sheet.results.sorted())
  listings = fixtures.list(sheet.fixtures.sorted(), analysis.solved.league)
  without = game_sections(analysis, listings, precision, none)
  having = game_sections(analysis, listings, precision, places)
  at = analysis.solved.league.size + 1
  prove without[..at] == having[..at]
  opening = without[..at].join("\n") + "\n".bytes
  closing = without[at].bytes + "\n".bytes + without[at + 1].bytes
  prove without.join("\n") == opening + closing
  prove having.join("\n") == opening + having[at].bytes + "\n".bytes + closing
  ending = closing + on_fixtures(analysis, listings, precision).bytes
  inserts_between(opening, having[at].bytes + "\n".bytes, ending)
}

// With no games, there are no playoff places to add.
pub proof fn top_needs_games(sheet: Sheet, precision: Precision, places: Places) {
  require sheet.results.is_empty()
  claim text(sheet, precision, places) == text(sheet, precision, none)
}

spec fn is_inserted(whole: [u8], plain: [u8], added: [u8]) -> Bool {
  any at in 0..=plain.size { whole == plain[..at] + added + plain[at..] }
}

proof fn inserts_between(opening: [u8], added: [u8], ending: [u8]) {
  claim is_inserted(opening + added + ending, opening + ending, added)

  prove (opening + ending)[opening.size..] == ending
}
