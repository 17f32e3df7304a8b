// Writes the report: a section for each plan, and then their comparison.

import unicode
import ./assessment { Assessment }
import ./coverage { LateBuild, late_builds }
import ./endings { Endings }
import ./figures { average_cars, percent }
import ./fleet { Cars }
import ./fraction { Fraction }
import ./plan { Plan, Wave }
import ./study { Study }
import ./verdict { Standing, Verdict, is_ruled_out, verdict_on }

pub fn report(study: Study, assessments: [Assessment], shows_fractions: Bool) -> Text {
  require assessments.size == study.plans.size

  var blocks: List<Text> = [
    "Fleet: {cars_text(study.fleet.cars())} in {study.fleet.builds.size.with_noun("build", "builds")}\n",
  ]

  if assessments.any(each => each.method is :bounds) {
    blocks[0].add("Figures come from bounds, and are compared as printed.\n")
  }

  for at, plan in study.plans {
    blocks.push(waves_block(plan))
    blocks.push(indented(coverage_block(plan)))
    for block in scenario_blocks(study, plan, assessments[at], shows_fractions) {
      blocks.push(indented(block))
    }
  }

  blocks.push(comparison_block(study, assessments))
  blocks.push(verdict_block(study, assessments))
  blocks.join("\n")
}

fn waves_block(plan: Plan) -> Text {
  var rows: List<List<Text>> = [["wave", "day", "cars", "drawn from"]]
  for at, wave in plan.waves {
    rows.push(["{at + 1}", "{wave.day}", wave.cars.with_commas(), audience_text(plan, wave)])
  }

  "Plan \"{plan.name}\", which halts at {plan.halt_at_reports.with_noun("report", "reports")}\n"
    + indented(unicode.format_table(rows, [:right, :right, :right]))
}

fn audience_text(plan: Plan, wave: Wave) -> Text {
  if wave.builds == plan.fleet.names() { "the whole fleet" } else { wave.builds.keys().join(", ") }
}

fn coverage_block(plan: Plan) -> Text {
  late = late_builds(plan)
  early = "The early waves (day {plan.waves[0].day})"
  reach = if late.is_empty() {
    "{early} can reach every build.\n"
  } else {
    "{early} can't reach:\n" + indented(late.map(each => late_line(plan, each)).join(""))
  }

  reach + left_out_line(plan)
}

fn late_line(plan: Plan, late: LateBuild) -> Text {
  when = if late.first_wave is some(at) {
    "not until wave {at + 1}, on day {plan.waves[at].day}"
  } else {
    "no wave can"
  }

  "{late.build.name} ({cars_text(late.build.cars)}): {when}\n"
}

// A plan can look mild just because it stops short, so that's said wherever the plan is judged.
fn left_out_line(plan: Plan) -> Text {
  left_out = plan.cars_left_out()
  if left_out == 0 { "" } else { "This plan never updates {cars_text(left_out)}.\n" }
}

type Figure { label: Text, rounded: Text, exact: Fraction }

fn chance_figure(label: Str, chance: Fraction) -> Figure {
  Figure { label, rounded: percent(chance), exact: chance }
}

fn scenario_blocks(
  study: Study,
  plan: Plan,
  assessment: Assessment,
  shows_fractions: Bool,
) -> List<Text> {
  var figures = ending_figures(plan, assessment.without_fault.endings)
  figures.push(chance_figure("needless halt", assessment.needless_halt()))
  var blocks: List<Text> = ["With no fault\n" + figure_table(figures, shows_fractions)]
  for at, fault in study.faults {
    outcome = assessment.by_fault[at]
    figures = ending_figures(plan, outcome.endings)
    figures.push(Figure {
      label: "affected cars reached, on average",
      rounded: average_cars(outcome.affected_reached),
      exact: outcome.affected_reached,
    })

    heading =
      "With fault \"{fault.name}\", which affects {cars_text(study.fleet.cars_in(fault.builds))}\n"
    blocks.push(heading + figure_table(figures, shows_fractions))
  }

  blocks
}

// The first wave has no line, since no report can come before it.
fn ending_figures(plan: Plan, endings: Endings) -> List<Figure> {
  var figures = List<Figure>()
  for at in 1..plan.waves.size {
    figures.push(chance_figure("halts before wave {at + 1}", endings.halt_before(at)))
  }

  figures.push(chance_figure("finishes", endings.finish()))
  figures
}

fn figure_table(figures: [Figure], shows_fractions: Bool) -> Text {
  rows = figures.map(figure => {
    var row: List<Text> = [figure.label, figure.rounded]
    if shows_fractions { row.push("exactly {figure.exact.exact_text()}") }
    row
  })

  indented(unicode.format_table(rows, [:left, :right]))
}

fn comparison_block(study: Study, assessments: [Assessment]) -> Text {
  var rows: List<List<Text>> = [["plan", "worst fault", "cars reached", "needless halt"]]
  for at, assessment in assessments {
    rows.push([
      study.plans[at].name,
      study.faults[assessment.worst_fault()].name,
      average_cars(assessment.worst_case()),
      percent(assessment.needless_halt()),
    ])
  }

  "Worst cases\n" + indented(unicode.format_table(rows, [:left, :left, :right, :right]))
}

fn verdict_block(study: Study, assessments: [Assessment]) -> Text {
  require assessments.size == study.plans.size

  // Every plan that's ruled out is named.
  claim every at, each in assessments {
    if is_ruled_out(each, study.needless_halt_limit) {
      names_as_ruled_out(result, study.plans[at].name)
    }
  }

  verdict = verdict_on(assessments, study.needless_halt_limit)
  limit_line(study)
    + recommendation_lines(study.plans, verdict)
    + passed_over_lines(study.plans, verdict.standings)
    + ruled_out_lines(study.plans, verdict.standings)
}

fn limit_line(study: Study) -> Text {
  limit = study.needless_halt_limit else return ""
  "Limit on a needless halt: {percent(limit)}\n"
}

fn recommendation_lines(plans: [Plan], verdict: Verdict) -> Text {
  best = verdict.recommended else return "No plan is recommended.\n"
  var text = "Mildest worst case: plan \"{plans[best].name}\"\n"
  for at, other in verdict.standings {
    if at != best and other.ties_with(verdict.standings[best]) {
      text.add("  It ties with \"{plans[at].name}\", and is no likelier to halt needlessly.\n")
    }
  }

  text + indented(left_out_line(plans[best]))
}

fn passed_over_lines(plans: [Plan], standings: [Standing]) -> Text {
  var text = ""
  for at, standing in standings {
    if standing.is_passed_over() {
      fewer = cars_text(standing.cars_short)
      text.add("  Plan \"{plans[at].name}\" is passed over: it updates {fewer} fewer.\n")
    }
  }

  text
}

fn ruled_out_lines(plans: [Plan], standings: [Standing]) -> Text {
  claim every at, each in standings {
    if each.is_ruled_out { names_as_ruled_out(result, plans[at].name) }
  }

  var text = ""
  for at, standing in standings {
    invariant every earlier, each in standings[..at] {
      if each.is_ruled_out { names_as_ruled_out(text, plans[earlier].name) }
    }

    if standing.is_ruled_out {
      text.add("  Plan \"{plans[at].name}\" is ruled out: it is too likely to halt needlessly.\n")
    }
  }

  text
}

// This spells the line out again, so that the claims don't rest on the code that writes it.
spec fn names_as_ruled_out(text: Str, name: Str) -> Bool {
  text.contains("  Plan \"{name}\" is ruled out: it is too likely to halt needlessly.\n")
}

fn cars_text(cars: Cars) -> Text {
  if cars == 1 { "1 car" } else { "{cars.with_commas()} cars" }
}

fn indented(text: Str) -> Text { text.lines().map(line => "  {line}\n").join("") }
