// Checks the friend as a reader could: from the typed results, and the worths and the dotted line
// on the printed map. Nothing here looks inside the program.
import random
import ./helpers/conversations { session_after_results }
import ./helpers/playground { Lunchtime, Place, class_of, free_for_all, reports_of }
import ./reports { Report }
import ./season
import ./helpers/tracer { Journey, captions, trace_all }

// A line ends at a label such as "3. Ada, worth -0.5". All figures here are in tenths of a goal.
fn worth(journey: Journey) -> Int {
  figure = journey.end.cut_text(", worth ").1 else panic("a line ends at its worth")
  figure.replace(".", "").to_int() else panic("a worth is a number")
}

fn worth_of(journeys: [Journey], team: [Text]) -> Int {
  journeys.filter(journey => team.has(journey.name())).sum(journey => worth(journey))
}

// An upset as its underdogs see it: how far behind they should have been, and how much better they
// did.
data Upset { underdogs: Place, deficit: Int, surprise: Int }

fn upset_in(report: Report, journeys: [Journey]) -> Upset? {
  lead = worth_of(journeys, report.home) - worth_of(journeys, report.away)
  won_by = 10 * (Int(report.home_goals) - Int(report.away_goals))
  surprise = (won_by - lead).abs()
  if lead == 0 or lead.sign() == won_by.sign() or surprise < 20 { return none }
  Upset { underdogs: if lead < 0 { :home } else { :away }, deficit: lead.abs(), surprise }
}

fn verdict(lead: Int) -> Text {
  figure = "{lead.abs() / 10}.{lead.abs() % 10}"
  if lead > 0 { "won by {figure}." } else if lead < 0 { "lost by {figure}." } else { "drawn." }
}

fn audit(reported: [Report]) {
  var conversation = session_after_results(reported)
  printed = conversation.respond("map")
  (journeys, written) = (trace_all(printed), captions(printed))
  upsets = reported.map(report => upset_in(report, journeys))
  for at, upset in upsets { expect written[at].contains("UPSET") == (upset is not none) }

  dotted = journeys.filter(journey => journey.is_dotted)
  expect dotted.size == if upsets.any(upset => upset is not none) { 1 } else { 0 }
  line = dotted.first() else return
  strength = worth(line)
  var error = 0
  for at, place in line.places {
    upset = upsets[at] else {
      expect place == :resting
      continue
    }

    is_closer = (upset.surprise - strength).abs() < upset.surprise
    expect place == if is_closer { upset.underdogs } else { Place.resting }
    expect written[at].contains("should have {verdict(-upset.deficit)}")
    expect written[at].ends_with("they'd have {verdict(strength - upset.deficit)}") == is_closer
    error += (upset.surprise - if is_closer { strength } else { 0 }).pow(2)
  }

  surprises = upsets.filter_map(upset => upset?.surprise)
  for rival in 0..=(surprises.max() else 0) {
    expect error <= surprises.sum(surprise => min(surprise, (surprise - rival).abs()).pow(2))
  }

  visits = line.places.count(place => place != :resting)
  expect printed.any(row => row.starts_with("Somebody played in {visits} of {reported.size} "))
}

test "the printed figures bear out the dotted line, whoever plays" (lunchtimes: List<Lunchtime>) {
  audit(reports_of(lunchtimes) + [reports.parse("Ada 1-0 Ben")])
}

test "the printed figures bear out the dotted line in made-up seasons and free-for-alls" {
  seed = each(0..30)
  var rng = random.new(seed)
  audit(season.make_up(seed, "Somebody").reports)
  audit(List.filled_by(12, _ => free_for_all(edit rng, class_of(seed + 2), 12)))
}
