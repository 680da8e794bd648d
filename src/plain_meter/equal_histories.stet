// Equal sets and maps may be in different orders, so it takes a lemma to use one for the other.
part of plain_meter

pub proof fn views_alike(
  a: PlainHistory,
  b: PlainHistory,
  view: View,
  a_groups: Groups,
  b_groups: Groups,
) {
  require a == b and a_groups == b_groups
  claim a.outcome(view, a_groups) == b.outcome(view, b_groups)
  claim a.after_view(view, a_groups) == b.after_view(view, b_groups)
}

pub proof fn merges_alike(
  a: PlainHistory,
  b: PlainHistory,
  a_other: PlainHistory,
  b_other: PlainHistory,
  a_groups: Groups,
  b_groups: Groups,
) {
  require a == b and a_other == b_other and a_groups == b_groups
  claim a.after_merge(a_other, a_groups) == b.after_merge(b_other, b_groups)

  adds_alike(a, b, a_other.counted, a_groups, b_groups)
  keeps_alike(
    a.pooled_with(a_other, a_groups),
    b.pooled_with(b_other, b_groups),
    a_groups,
    b_groups,
  )
}

pub proof fn keeps_alike(a: PlainHistory, b: PlainHistory, a_groups: Groups, b_groups: Groups) {
  require a == b and a_groups == b_groups
  claim a.keeping_open_reads(a_groups) == b.keeping_open_reads(b_groups)
}

proof fn adds_alike(
  a: PlainHistory,
  b: PlainHistory,
  views: [PlainCountedView],
  a_groups: Groups,
  b_groups: Groups,
) {
  require a.stories == b.stories and a.running_stories == b.running_stories and a_groups == b_groups
  claim a.new_among(views, a_groups) == b.new_among(views, b_groups)

  if views.last() is some(last) {
    adds_alike(a, b, views[..views.size - 1], a_groups, b_groups)
  }
}
