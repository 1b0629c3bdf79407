// The lemmas behind scorecard.stet's claims.
part of scoring

// What `loss_of_first` returns.
spec fn running_loss(section: MarkedSection, count: Int) -> Int {
  opaque
  first = section.marks[..count.clamp(0, section.marks.size)]
  total = section.earned() + section.lost()
  missed = if total == 0 { 0 } else { whole_section * first.sum(mark => mark.lost) / total }
  failures = section.marks.count(mark => mark.fails_section)
  if failures == 0 { return missed }
  rest = whole_section - share_of_section(section.lost(), total)
  missed + rest * first.count(mark => mark.fails_section) / failures
}

proof fn only_a_miss_adds_loss(section: MarkedSection, at: Int) {
  require 0 <= at < section.marks.size
  claim section.marks[at].is_miss() or running_loss(section, at + 1) == running_loss(section, at)
}

proof fn runs_from_none_to_all(section: MarkedSection) {
  claim running_loss(section, 0) == 0
  claim running_loss(section, section.marks.size) == section.loss()
  claim section.weight * running_loss(section, section.marks.size) == section.weighted_loss()

  prove section.marks[..section.marks.size] == section.marks
  prove section.is_failed() == (section.marks.count(mark => mark.fails_section) > 0)
}
