// What a planner can rely on, which follows from the claims on reports, aliases and questions.
part of survey

// A link that's called clear passes above every report in its stretch, with room for the beam.
pub proof fn clear_means_no_report_blocks(survey: Survey, path: PathName, link: Link, spot: Spot) {
  require link.hop.has(spot) and survey.is_reported(path, spot)
  claim if survey.answer(:sight(path, link)) is :sight(worst) and worst.margin > 0 {
    survey.height_at(path, spot).units < link.headroom(spot)
  }
}

// No report raises a link's margin, or makes it unsurveyed again.
pub proof fn no_report_raises_a_margin(
  earlier: Survey,
  later: Survey,
  report: Report,
  path: PathName,
  link: Link,
) {
  require later.has_recorded(earlier, report)
  claim if earlier.answer(:sight(path, link)) is :sight(before) {
    later.answer(:sight(path, link)) is :sight(after) and after.margin <= before.margin
  }
}

// SIGHT says CLEAR at the height that MAST gives, and at no lower one. After NONE, it never does.
pub proof fn mast_is_the_lowest_that_clears(
  survey: Survey,
  path: PathName,
  plan: Plan,
  mast: Height,
) {
  claim (survey.answer(:sight(path, plan.link(mast))) is :sight(worst) and worst.margin > 0)
    == (survey.answer(:mast(path, plan)) is :mast(some(lowest)) and lowest <= mast)
}

// A question gets the same answer by any of a path's names.
pub proof fn any_name_gets_the_same_answer(survey: Survey, a: PathName, b: PathName) {
  require survey.is_same_path(a, b)
  claim every stretch: Stretch {
    survey.answer(:tallest(a, stretch)) == survey.answer(:tallest(b, stretch))
  }

  claim every height: Height {
    survey.answer(:clears(a, height)) == survey.answer(:clears(b, height))
  }

  claim every link: Link {
    survey.answer(:sight(a, link)) == survey.answer(:sight(b, link))
  }

  claim every link: Link {
    survey.answer(:blockers(a, link)) == survey.answer(:blockers(b, link))
  }

  claim every plan: Plan {
    survey.answer(:mast(a, plan)) == survey.answer(:mast(b, plan))
  }
}

// No alias raises a link's margin or makes it unsurveyed, by whichever name it's asked about.
pub proof fn no_alias_raises_a_margin(
  earlier: Survey,
  later: Survey,
  alias: Alias,
  path: PathName,
  link: Link,
) {
  require later.has_joined(earlier, alias)
  claim if earlier.answer(:sight(path, link)) is :sight(before) {
    later.answer(:sight(path, link)) is :sight(after) and after.margin <= before.margin
  }
}
